.pair { display: flex; flex-flow: row wrap; align-items: end; gap: 0.75rem; max-width: 52rem; }
.pair label { flex: 1 1 14rem; gap: 0; }
.pair :global(input) { margin-top: 0.3rem; }
.pair button { align-self: end; }
[role="alert"] { margin: 0; }
