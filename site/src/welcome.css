.welcome { display: grid; justify-items: center; gap: 0.75rem; max-width: 24rem; margin: 6vh auto 1.5rem; text-align: center }
.welcome > * { margin: 0 }
.plates { display: flex; gap: 0.5rem }
.plates > span { display: grid; place-items: center; width: 3.5rem; height: 3.5rem; border-radius: 50%; background: var(--tint); color: var(--ink) }
.plates :global(svg) { width: 1.5rem; height: 1.5rem }
