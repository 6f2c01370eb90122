.thread { display: grid; gap: 0.625rem }
.thread + .thread { padding-top: 1rem; border-top: 1px solid var(--border) }
h3 { display: flex; align-items: center; gap: 0.4rem; font-size: inherit }
.message { display: grid; grid-template-columns: auto minmax(0, 1fr); align-items: center; gap: 0.625rem }
.message p { white-space: pre-wrap }
