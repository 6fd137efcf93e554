@import "stet/look";

@palette { color: #24506e; gray: warm }

:root {
  --font-heading: "Iowan Old Style", "Palatino Linotype", Palatino, Georgia, "Liberation Serif", serif;
  --page-margin: clamp(0.75rem, 2vw, 1.5rem);
  --paper: light-dark(#f4efe4, #171512);
  --rule: light-dark(#c2452d, #f08a72);
  --hatch: repeating-linear-gradient(135deg, var(--border) 0 2px, transparent 2px 7px);

  --session: light-dark(#24506e, #38627f);
  --extra: light-dark(#0f7480, #6fd0d6);
  --on-session: #fff;
  --on-extra: light-dark(#fff, #10212c);
  --harmless: light-dark(#2c7a4b, #74cf98);
  --within-limit: light-dark(#8f5a00, #f0c060);
  --over-limit: light-dark(#b3261e, #ff9c92);
  --harmless-fill: #4fa873;
  --within-limit-fill: light-dark(#eeb442, #d9a23a);
  --over-limit-fill: #d9594c;
  --reserved: light-dark(#623f91, #d2bcf2);
  --reserved-soft: light-dark(#ece3f7, #372a4b);
}

html, body { background: var(--paper) }

.desk {
  display: grid;
  grid-template-columns: minmax(0, 1fr);
  align-items: start;
  gap: 1.25rem;
  padding: 1rem var(--page-margin) 3rem;
}

/* On a wide screen each column scrolls by itself, so a preview stays in sight of its request. */
@media screen and (min-width: 64rem) and (min-height: 36rem) {
  .page { display: grid; grid-template-rows: auto minmax(0, 1fr); height: 100dvh }
  main { display: grid; grid-template: minmax(0, 1fr) / minmax(0, 1fr) }
  .desk { grid-template: minmax(0, 1fr) / clamp(26rem, 35vw, 32rem) minmax(0, 1fr); gap: 0; padding: 0 }
  .desk > * { position: relative; max-height: 100%; padding: 1rem var(--page-margin) 2rem; overflow-y: auto; scrollbar-width: thin }
  .desk > :first-child { padding-right: 0.6rem }
  .desk > :last-child { padding-left: 0.6rem }
}

h2, h3 { margin: 0; font-family: var(--font-heading); font-size: 1.3rem }

[role="alertdialog"] h2 { margin-bottom: 1rem }

/* These have names in them, and a name can be wider than a phone. */
.toast, dialog .alert { overflow-wrap: anywhere }

.room { display: grid; grid-template-columns: minmax(0, 1fr); gap: 1.25rem }

.room > .alert { margin: 0 0 -0.5rem; padding-block: 0.5rem; font-size: 0.875rem }
.room > .alert:not(.warning, .danger) { background: color-mix(in srgb, var(--session) 10%, var(--card)) }

.panel {
  display: grid;
  grid-template-columns: minmax(0, 1fr);
  gap: 0.6rem;
  padding: 0.9rem 1rem;
  border: 1px solid var(--border);
  border-radius: var(--radius);
  background: var(--card);
  outline: none;
}

section > header { display: flex; flex-wrap: wrap; align-items: center; gap: 0.5rem }

section > header > .end { margin-inline-start: auto }

.equipment { display: inline-flex; vertical-align: -0.15em }
.equipment svg { width: 1.05em; height: 1.05em }
