.editors { display: grid; grid-template-columns: repeat(auto-fit, minmax(min(26rem, 100%), 1fr)); gap: 1rem; --code-min-height: 21rem; --code-max-height: 21rem; }
:is(.reading, .rule-problems) p { margin: 0; font-size: 0.9rem; overflow-wrap: anywhere; }

.rules .columns { display: grid; grid-template-columns: repeat(auto-fit, minmax(min(26rem, 100%), 1fr)); gap: 1rem 3.4rem; --code-min-height: 12rem; --code-max-height: 21rem; }
.rules .columns > div { display: flex; flex-direction: column; gap: 0.5rem; min-width: 0; }
.help :is(p, ul) { margin: 0; font-size: 0.9rem; }

/* The count of teams goes while a rule is half typed, and the box below mustn't jump when it does. */
.reading { min-height: 2lh; }
