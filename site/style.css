@import "stet/look";

@palette { color: #0f766e; gray: warm; buttons: ink }

/* Each kind of change has one color, on the map, in the tables and in the waterfall. */
:root {
  --added: light-dark(#c2410c, #fb923c);
  --shared: light-dark(#7339d1, #b79cfb);
  --grown: light-dark(#946300, #eac54f);
  --saved: light-dark(#0b7a62, #4fd1ae);
  --steady: light-dark(#8d8880, #77726b);
  --paper: light-dark(#f7f5f1, #131211);
  --background: var(--card);
  --font-size: 15px;
  --gutter: max(1rem, 2vw, (100vw - 96rem) / 2);
}

[data-tone="added"] { --tone: var(--added); }
[data-tone="shared"] { --tone: var(--shared); }
[data-tone="grown"] { --tone: var(--grown); }
[data-tone="shrunk"], [data-tone="removed"] { --tone: var(--saved); }

html, body { background: var(--paper); }

/* Whatever is scrolled to has to clear the pinned gauge. */
html { scroll-padding-top: 8.5rem; }

.masthead { display: flex; flex-wrap: wrap; align-items: center; gap: 0.25rem 2rem; padding: 0.4rem var(--gutter); background: var(--card); border-bottom: 1px solid var(--border); }
.masthead h1 { display: flex; align-items: center; gap: 0.5rem; margin: 0; font-size: 1.1rem; }
.masthead h1 svg { rotate: 90deg; color: var(--added); }

.masthead [role="tablist"] { align-self: stretch; margin: -0.4rem 0; border: 0; box-shadow: none; }
.masthead .undo { --gap: 0; margin-inline-start: auto; }

.masthead [role="tab"] { gap: 0.35rem; }
.count { padding-inline: 0.4rem; border-radius: 1rem; font-size: 0.75rem; background: var(--muted); }

@media (max-width: 800px) {
  .masthead { column-gap: 0; }
  .masthead h1 { font-size: 1rem; }
  .masthead [role="tablist"] { order: 1; width: 100%; gap: 0.9rem; margin-top: 0; }
  .count { display: none; }
}

.pinned { position: sticky; top: 0; z-index: 10; padding: 0.5rem var(--gutter); background: var(--card); border-bottom: 1px solid var(--border); }

main { padding: 1rem var(--gutter) 3rem; }

main > [role="tabpanel"] { margin: 0; padding: 0; }

.screen-heading { display: flex; flex-wrap: wrap; align-items: center; justify-content: space-between; gap: 0.75rem 2rem; }
.screen-heading h2 { margin: 0; font-size: 1.3rem; }
.screen-heading p, .notice { margin: 0; color: var(--muted-foreground); }

.panel { display: flex; flex-direction: column; gap: 0.75rem; min-width: 0; padding: 1rem 1.15rem; border: 1px solid var(--border); border-radius: 12px; background: var(--card); }
.panel > header { display: flex; flex-wrap: wrap; align-items: baseline; justify-content: space-between; gap: 0.25rem 1rem; }
.panel > header h2 { margin: 0; font-size: 1.05rem; }
.panel > header p { margin: 0; font-size: 0.85rem; color: var(--muted-foreground); }

.two-lines { display: flex; flex-direction: column; line-height: 1.3; }
.two-lines small { font-weight: 400; color: var(--muted-foreground); }
.saving { white-space: nowrap; }
.amount { font-weight: 600; font-variant-numeric: tabular-nums; white-space: nowrap; color: var(--tone, inherit); }

button[aria-pressed="true"].accept { background: var(--foreground); color: var(--card); }
button[aria-pressed="true"].reverse { background: var(--saved); color: var(--card); }

.subject-link { width: auto; padding: 0; text-align: start; overflow-wrap: anywhere; background: none; }
.subject-link:hover { text-decoration: underline; }
tr:has(.subject-link[aria-current="true"]) { --row-background: color-mix(in srgb, var(--foreground) 6%, var(--card)); }
