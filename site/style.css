@import "stet/look";

@palette { color: #1d5a85; gray: warm }

:root { --font-heading: Charter, "Bitstream Charter", "Iowan Old Style", Georgia, serif; --radius: 0.625rem }

/* Each meal has the color of the sky at its hour. */
.breakfast { --tint: light-dark(#fdf0d8, #3d2f16); --ink: light-dark(#7a4a06, #f5cd8a) }
.lunch { --tint: light-dark(#def0f7, #16333f); --ink: light-dark(#10546f, #9bd6ee) }
.dinner { --tint: light-dark(#e8e6f8, #2b284a); --ink: light-dark(#433c8f, #c4bff7) }

h1, .trip { overflow-wrap: anywhere }
.person { display: flex; align-items: center; gap: 0.5rem; color: inherit; text-decoration: none }
.fields { display: grid; grid-auto-flow: column; grid-auto-columns: minmax(0, 1fr); gap: 0.75rem; align-items: start }
.stats { margin-block: 0.5rem 1.25rem }
.shell nav .badge { background: var(--primary); color: var(--primary-foreground) }
.stats dt { display: flex; align-items: center; gap: 0.4rem }
.form-row { display: grid; grid-template-columns: minmax(0, 1fr) auto; gap: 0.5rem; align-items: start }
.form-row > .icon { margin-top: 1.6rem }
@media (width < 40rem) { .fields.wrapping { grid-auto-flow: row; grid-template-columns: repeat(2, minmax(0, 1fr)) } }
.two-lines { display: grid; justify-items: start; padding-block: 0.25rem; overflow-wrap: anywhere }
.two-lines > small { color: var(--muted-foreground); font-weight: normal }
.table-group .table-icon { opacity: 1; visibility: visible }
.long-form { max-width: 46rem }
.short-form { max-width: 28rem }

/* A trip or a claim has its meals on one side, and its total and itinerary on the other. */
.trip { display: grid; grid-template-columns: minmax(0, 1fr) 19rem; gap: 1rem; align-items: start }
.trip h2 { font-size: 1rem }
.summary > button, .summary form > button { width: 100% }
.answer { gap: 0.5rem }
.total { font: 600 2.25rem / 1.2 var(--font-heading); color: var(--primary-text) }
.sums { display: grid; gap: 0.25rem; font-variant-numeric: tabular-nums }
.sums > div { display: flex; align-items: baseline; justify-content: space-between; gap: 1rem }
.sums dt { color: var(--muted-foreground); font-weight: normal }
.sums dd { flex: none }
.difference { padding-top: 0.75rem; border-top: 1px solid var(--border) }
.changes table { table-layout: fixed; width: 100% }  /* so that the columns of its two tables line up */
.let-go { display: block }
.let-go ul { display: grid; grid-template-columns: repeat(auto-fill, minmax(13rem, 1fr)); max-height: 12rem; margin-block: 0.5rem 0; overflow-y: auto }
.reason { white-space: pre-wrap }
.reference { overflow-wrap: anywhere }
.versions [aria-current] { color: inherit; font-weight: 600; text-decoration: none }
@media (width < 60rem) { .trip { grid-template-columns: minmax(0, 1fr) } }

/* An itinerary is a line with a dot for each stop, and a ring for home. */
.route { margin: 0; padding: 0; list-style: none }
.route > li { position: relative; margin: 0; padding-block: 0 1rem; padding-inline: 1.5rem 0 }
.route > li:last-child { padding-bottom: 0 }
.route > li > small { display: block; color: var(--muted-foreground) }
.route > li::before, .route > li:not(:last-child)::after { content: ""; position: absolute; box-sizing: border-box }
.route > li::before { inset-inline-start: 0; top: 5px; width: 12px; height: 12px; border: 2px solid var(--primary); border-radius: 50% }
.route > li:not(.home)::before { background: var(--primary) }
.route > li::after { inset-inline-start: 5px; top: 20px; bottom: -2px; width: 2px; background: var(--border) }
.leg { display: grid; grid-template-columns: 10rem 8rem minmax(0, 1fr) 2.25rem; gap: 0.75rem; align-items: start }
.leg > .icon { margin-top: 1.6rem }
.leg + button { margin-top: 0.5rem }
.leg > .place label > *, .leg > .place input { width: 100% }
@media (width < 40rem) {
  .leg { grid-template-columns: minmax(0, 5fr) minmax(0, 3fr) 2.25rem }
  .leg > :nth-child(2), .leg > .place { grid-column: span 2 }
}

.sign-in { width: 100%; max-width: 24rem; margin-inline: auto }
.sign-in button { width: 100% }
.signed-out { visibility: hidden }
.sign-in-again { width: 26rem; border: 0; background: none; box-shadow: none }
.sign-in-again[open] { display: grid; gap: 1rem }
.sign-in-again > .row { order: -1 }
.sign-in-again::backdrop { background: var(--background) }
fieldset[name=code] { display: contents }
