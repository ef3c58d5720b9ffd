@import "stet/look";

@palette { color: #b5482a; gray: warm }

:root {
  --font-heading: Georgia, "Liberation Serif", serif;
  --ink: #35212b;
  --paper: #fff8e8;
}

html, body {
  background: #f3e4c6;
  color: var(--ink);
}

/* The picture gets the height that the header, her remark and the controls leave in the window. */
main {
  --other-height: 16.5rem;
  --picture-width: calc((100dvh - var(--other-height)) * 5 / 3);
  --page-width: min(100vw, max(56rem, var(--picture-width) + 22.25rem));
  max-width: var(--page-width);
  margin: auto;
  padding: 0.75rem 1rem 1rem;
}

main > header {
  display: flex;
  flex-wrap: wrap;
  gap: 0.25rem 1rem;
  align-items: center;
  margin-bottom: 0.75rem;
}

h2 { font-family: var(--font-heading) }

h1 {
  flex: 1;
  margin: 0;
  font-size: clamp(1.15rem, 4.6vw, 1.9rem);
  white-space: nowrap;
}

.toolbar { display: flex }
.toolbar > button { color: var(--ink) }
.advice { display: grid; gap: 0.5rem; padding-left: 1.25rem }

/* The help's button gets the focus, so it has to be in view, or the help would open at its end. */
dialog:has(.advice) { width: 40rem; max-width: calc(100vw - 2rem); padding-bottom: 0 }
.advice ~ footer { position: sticky; bottom: 0; padding-block: 0.75rem; background: var(--paper) }

[role=tablist] { gap: 0.25rem; margin: 0; border: none; box-shadow: none }

/* A best bill goes under its title, or three of them would push the header on to a second line. */
[role=tab] {
  flex-direction: column;
  justify-content: center;
  gap: 0;
  height: 2.75rem;
  padding: 0 0.75rem;
  border: none;
  border-radius: 0.75rem;
  box-shadow: none;
  color: var(--ink);
  font: bold 1rem / 1.15 var(--font-heading);
}

[role=tab][aria-selected=true] { background: var(--ink); color: var(--paper) }
[role=tab] .badge { padding-block: 0; line-height: 1.3; background: var(--paper); font-family: var(--font-sans) }

.surgery {
  margin: 0;
  padding: 0;
  display: grid;
  grid-template-columns: minmax(0, 1fr) 19rem;
  gap: 1.25rem;
  align-items: start;
}

.chair-side, aside {
  display: grid;
  grid-template-columns: minmax(0, 1fr);
  gap: 0.75rem;
}

.paper, .stage, dialog {
  border: 3px solid var(--ink);
  border-radius: 1rem;
  background: var(--paper);
}

.paper { padding: 0.75rem 1rem }
.paper h2 { margin: 0 0 0.35rem; font-size: 1.25rem }
.stage { overflow: hidden }

canvas {
  display: block;
  width: 100%;
  aspect-ratio: 5 / 3;
}

.remark {
  display: grid;
  place-items: center;
  min-height: 2.75rem;
  margin: 0;
  padding: 0 0.75rem;
  border-top: 3px solid var(--ink);
  font: italic 1.05rem / 1.2 var(--font-heading);
  text-align: center;
}

.remark b { color: #a03c22; font-style: normal }

.farewell { margin: 0.5rem 0; font-size: 1.5rem; text-align: center; text-wrap: balance }
.farewell:focus { outline: none }
.next-steps { display: flex; gap: 0.5rem }

.next-steps button {
  flex: auto;
  height: 3rem;
  border: 3px solid var(--ink);
  border-radius: 0.85rem;
  font: bold 1.05rem var(--font-heading);
}

/* Beside the chart, the header has one line, and the title gives way to keep it so. */
@media (width >= 52rem) and (height >= 30rem) {
  h1 {
    overflow: hidden;
    font-size: clamp(1.15rem, (var(--page-width) - 43rem) / 11, 1.9rem);
    text-overflow: ellipsis;
  }
}

/* Above the chart, the header has two lines, and the picture shrinks by itself. */
@media (width < 52rem) and (height >= 30rem) {
  main { --other-height: 19.5rem }
  [role=tablist] { order: 1; width: 100% }
  [role=tab] { flex: 1 }
  .chair-side > .hold-area { width: min(100%, max(17rem, var(--picture-width) + 6px)); margin-inline: auto }
}

@media (width < 36rem) {
  main { --other-height: 27.3rem }
  main > header { column-gap: 0 }
  h1 { font-size: clamp(1rem, 4.6vw, 1.9rem); line-height: 1.1; white-space: normal }
  [role=tablist] { order: 1; width: 100% }
  [role=tab] { flex: 1; padding-inline: 0.25rem; font-size: 0.85rem }
  [role=tab] .badge { padding-inline: 0.25rem; font-size: 0.75rem }
  .remark { min-height: 4.5rem }
}

@media (width < 36rem) and (30rem <= height < 40rem) {
  main { --other-height: 26.5rem }
  .remark { min-height: 3.5rem; font-size: 0.85rem }
}

@media (width < 52rem) {
  main { padding-inline: 0.5rem }
  .surgery { grid-template-columns: minmax(0, 1fr) }
}

/* On a phone that's held sideways, the button goes beside the picture. */
@media (height < 30rem) and (orientation: landscape) {
  h1 { font-size: 1.15rem; line-height: 1.1; white-space: normal }
  [role=tab], .remark { font-size: 0.85rem }
  .surgery { grid-template-columns: minmax(0, 1fr) }
  .chair-side { grid-template-columns: min(65%, (100dvh - 8rem) * 5 / 3) 1fr; align-items: center }
}
