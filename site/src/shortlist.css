.shortlist { position: relative; display: grid }
small { position: absolute; inset-inline-end: 0.75rem; top: 50%; translate: 0 -50%; pointer-events: none }
.shortlist:not(:has(:global([aria-expanded=true]))) > small { display: none }
.cut-short :global([aria-expanded=true]) { padding-inline-end: 8.75rem; text-overflow: ellipsis }
