.editors { display: grid; grid-template-columns: repeat(auto-fit, minmax(min(26rem, 100%), 1fr)); gap: 1rem; --code-min-height: 21rem; --code-max-height: 21rem; }
.reading p { margin: 0; font-size: 0.9rem; overflow-wrap: anywhere; }
