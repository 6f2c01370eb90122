.meal-grid { display: grid; gap: 0.5rem; font-variant-numeric: tabular-nums }
.headings, .day { display: grid; grid-template-columns: 3.75rem repeat(3, minmax(0, 1fr)) 6rem; gap: 0.5rem }
.headings > div { display: grid; align-content: start; justify-items: start; padding-inline: 0.75rem }
.headings strong { display: flex; align-items: center; gap: 0.4rem; color: var(--ink) }
.headings small, .date small { color: var(--muted-foreground) }
.date { display: grid; align-content: center; line-height: 1.25 }
.day-total { align-self: center; text-align: end; font-weight: 600; overflow-wrap: anywhere }

.tile {
  position: relative;
  display: grid;
  align-content: center;
  justify-content: stretch;
  width: 100%;
  height: 100%;
  min-height: 3.75rem;
  padding: 0.5rem 0.75rem;
  border: 1px solid transparent;
  border-radius: var(--radius);
  text-align: start;
  line-height: 1.3;
  white-space: normal;
  overflow-wrap: anywhere;
}
.tile > span { display: grid }
.tile small { color: inherit }
.tile:disabled { opacity: 1; cursor: default }
.tile:enabled:not(.questioned):hover { border-color: var(--ink); cursor: pointer }
.paid { background: var(--tint); color: var(--ink) }
.provided, .on_other_trip {
  border-color: var(--border);
  background: repeating-linear-gradient(135deg, var(--muted) 0 6px, transparent 6px 12px);
  color: var(--muted-foreground);
}
.at-home { border: 1px dashed var(--border); color: var(--muted-foreground) }
.questioned { border-color: var(--warning-mark); box-shadow: 0 0 0 1.5px var(--warning-mark) }
.flag { position: absolute; top: 0.4rem; inset-inline-end: 0.4rem }

@media (width < 40rem) {
  .headings, .day { grid-template-columns: repeat(3, minmax(0, 1fr)); gap: 0.25rem 0.375rem }
  .headings > :is(.date, .day-total) { position: absolute }
  .headings > div, .tile { padding-inline: 0.5rem }
  .day > .date { grid-area: 1 / 1 / 2 / 3; display: flex; align-items: baseline; gap: 0.4rem }
  .day > .day-total { grid-area: 1 / 3 }
  .day { margin-top: 0.4rem }
}
