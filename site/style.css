@import "stet/look";

@palette { color: #1d5a85; gray: warm }

.me { display: flex; align-items: center; gap: 0.5rem; color: inherit; text-decoration: none }
.fields { display: grid; grid-auto-flow: column; grid-auto-columns: minmax(0, 1fr); gap: 0.75rem; align-items: start }
.stats dt { display: flex; align-items: center; gap: 0.4rem }
.form-row { display: grid; grid-template-columns: minmax(0, 1fr) auto; gap: 0.5rem; align-items: start }
.form-row > .icon { margin-top: 1.6rem }
@media (width < 40rem) { .fields.wrapping { grid-auto-flow: row; grid-template-columns: repeat(2, minmax(0, 1fr)) } }
.long-form { max-width: 46rem }
.short-form { max-width: 28rem }

.sign-in { width: 100%; max-width: 24rem; margin-inline: auto }
.signed-out { visibility: hidden }
.sign-in-again { width: 26rem; border: 0; background: none; box-shadow: none }
.sign-in-again[open] { display: grid; gap: 1rem }
.sign-in-again > .row { order: -1 }
.sign-in-again::backdrop { background: var(--background) }
fieldset[name=code] { display: contents }
