@import "stet/look";

@palette { color: #b5482a; gray: warm }

:root {
  --font-heading: Georgia, "Liberation Serif", serif;
  --ink: #35212b;
  --paper: #fff8e8;
}

html, body {
  background: #f3e4c6;
  color: var(--ink);
}

/* The picture gets whatever height the rest of the page leaves it. So each size that takes some is
   named here, and the rules below and in src/ use those names. Change one, and the sums follow.
   The layouts at the end of this file change them too. */
main {
  --gap: 0.75rem;
  --small-gap: 0.25rem;
  --wide-gap: 1rem;
  --side-margin: 1rem;
  --frame: 3px;
  --tab-height: 2.75rem;
  --remark-line: 2.75rem;
  --remark-height: var(--remark-line);
  --ribbon-height: 2rem;
  --above-ribbon: 0.9rem;
  --below-ribbon: 0.4rem;
  --bar-height: 1.5rem;
  --button-height: 3.5rem;
  --chart-width: 19rem;
  --chart-gap: 1.25rem;

  /* These come from Stet's look and the fonts, so they were measured. That was on a touch screen,
     where they're largest. The last two are rounded up from 26.4rem, with the widest badges on the
     tabs, and from 10.5, both in Liberation Serif. */
  --tool-button: 2.75rem;
  --touch-tab-height: 3.125rem;
  --gauge-words: 1.43rem;
  --tabs-width: 28rem;
  --title-ems: 11; /* The title's width, as a multiple of its font's size. */

  /* This much is left clear at the bottom of the window. It's only a margin for error. */
  --spare: 0.45rem;

  --tabs-line: max(var(--tab-height), var(--touch-tab-height));
  --header-height: var(--tabs-line);
  --guide-height: calc(var(--above-ribbon) + var(--ribbon-height) + var(--below-ribbon));
  --gauge-height: calc(var(--gauge-words) + var(--small-gap) + var(--bar-height));
  --controls-height: calc(var(--guide-height) + var(--gap) + max(var(--button-height), var(--gauge-height)));

  /* That's all but the picture, from the top of the window down. */
  --other-height: calc(
    var(--gap) + var(--header-height)
    + var(--gap) + 2 * var(--frame) + var(--remark-height)
    + var(--gap) + var(--controls-height) + var(--spare)
  );
  --picture-width: calc((100dvh - var(--other-height)) * 5 / 3);
  --other-width: calc(2 * var(--side-margin) + var(--chart-gap) + var(--chart-width));

  /* In a low window the page stops shrinking while the header still has room for its one line. */
  --least-page-width: 56rem;
  --page-width: min(100vw, max(var(--least-page-width), var(--picture-width) + var(--other-width)));

  max-width: var(--page-width);
  margin: auto;
  padding: var(--gap) var(--side-margin) 1rem;
}

main > header {
  display: flex;
  flex-wrap: wrap;
  gap: var(--small-gap) var(--wide-gap);
  align-items: center;
  margin-bottom: var(--gap);
}

h2 { font-family: var(--font-heading) }

h1 {
  flex: 1;
  margin: 0;
  font-size: clamp(1.15rem, 4.6vw, 1.9rem);
  white-space: nowrap;
}

.toolbar { display: flex }
.toolbar > button { color: var(--ink) }
.advice { display: grid; gap: 0.5rem; padding-left: 1.25rem }

/* The help's button gets the focus, so it has to be in view, or the help would open at its end. */
dialog:has(.advice) { width: 40rem; max-width: calc(100vw - 2rem); padding-bottom: 0 }
.advice ~ footer { position: sticky; bottom: 0; padding-block: 0.75rem; background: var(--paper) }

[role=tablist] { gap: 0.25rem; margin: 0; border: none; box-shadow: none }

/* A best bill goes under its title, or three of them would push the header on to a second line. */
[role=tab] {
  flex-direction: column;
  justify-content: center;
  gap: 0;
  height: var(--tab-height);
  padding: 0 0.75rem;
  border: none;
  border-radius: 0.75rem;
  box-shadow: none;
  color: var(--ink);
  font: bold 1rem / 1.15 var(--font-heading);
}

[role=tab][aria-selected=true] { background: var(--ink); color: var(--paper) }
[role=tab] .badge { padding-block: 0; line-height: 1.3; background: var(--paper); font-family: var(--font-sans) }

.surgery {
  margin: 0;
  padding: 0;
  display: grid;
  grid-template-columns: minmax(0, 1fr);
  gap: var(--chart-gap);
  align-items: start;
}

.chair-side, aside {
  display: grid;
  grid-template-columns: minmax(0, 1fr);
  gap: var(--gap);
}

.paper, .stage, dialog {
  border: var(--frame) solid var(--ink);
  border-radius: 1rem;
  background: var(--paper);
}

.paper { padding: 0.75rem 1rem }
.paper h2 { margin: 0 0 0.35rem; font-size: 1.25rem }
.stage { overflow: hidden }

canvas {
  display: block;
  width: 100%;
  aspect-ratio: 5 / 3;
}

.remark {
  display: grid;
  place-items: center;
  min-height: var(--remark-height);
  margin: 0;
  padding: 0 0.75rem;
  border-top: 3px solid var(--ink);
  font: italic 1.05rem / 1.2 var(--font-heading);
  text-align: center;
}

.remark b { color: #a03c22; font-style: normal }

.farewell { margin: 0.5rem 0; font-size: 1.5rem; text-align: center; text-wrap: balance }
.farewell:focus { outline: none }
.next-steps { display: flex; gap: 0.5rem }

.next-steps button {
  flex: auto;
  height: 3rem;
  border: 3px solid var(--ink);
  border-radius: 0.85rem;
  font: bold 1.05rem var(--font-heading);
}

/* The layouts. Left alone, the page is one column under a header of one line. Each of these three
   changes its own parts of that, and a phone is usually both narrow and small. */

/* Wide: the chart goes beside the picture, and the title gives way to keep the header's one line. */
@media (width >= 52rem) and (height >= 30rem) {
  .surgery { grid-template-columns: minmax(0, 1fr) var(--chart-width) }

  h1 {
    --beside-title: calc(2 * var(--side-margin) + 2 * var(--wide-gap) + var(--tabs-width) + 4 * var(--tool-button));
    overflow: hidden;
    font-size: clamp(1.15rem, (var(--page-width) - var(--beside-title)) / var(--title-ems), 1.9rem);
    text-overflow: ellipsis;
  }
}

/* Narrow: the page fills the window's width. */
@media (width < 52rem) {
  main { --side-margin: 0.5rem }

  /* The tabs get a line of their own, unless height is scarcer than width. */
  @media (height >= 30rem) or (width < 36rem) {
    main { --header-height: calc(var(--tool-button) + var(--small-gap) + var(--tabs-line)) }
    [role=tablist] { order: 1; width: 100% }
    [role=tab] { flex: 1 }
  }

  /* The picture shrinks by itself, though not so far that it can't be made out. */
  @media (height >= 30rem) {
    .chair-side > .hold-area {
      width: min(100%, max(17rem, var(--picture-width) + 2 * var(--frame)));
      margin-inline: auto;
    }
  }
}

/* Small, which is a phone either way up: the words shrink, and the controls go in one column.
   controls.css and guide_view.css have the same query, to make that column. */
@media (width < 36rem) or (height < 30rem) {
  main {
    --button-height: 4.25rem;
    --countdown-height: 1rem;
    --controls-height: calc(
      var(--countdown-height) + var(--small-gap) + var(--guide-height)
      + var(--gap) + var(--gauge-height)
      + var(--gap) + var(--button-height)
    );
  }

  h1 { font-size: clamp(1rem, 4.6vw, 1.9rem); line-height: 1.1; white-space: normal }
  [role=tab] { font-size: 0.85rem }

  /* With this little width, the header is tighter, and her remark has room for three lines. */
  @media (width < 36rem) {
    main { --wide-gap: 0px; --remark-height: 4.5rem; --spare: 0.57rem }
    [role=tab], [role=tab] .badge { padding-inline: 0.25rem }
    [role=tab] .badge { font-size: 0.75rem }

    /* On a short phone, those lines are smaller. */
    @media (30rem <= height < 40rem) {
      main { --remark-height: 3.5rem; --spare: 0.77rem }
      .remark { font-size: 0.85rem }
    }
  }

  /* Sideways, the controls go beside the picture, so they take none of its height. This allows for
     one line of header and one of her remark, so a window that's under 36rem wide has to scroll. */
  @media (height < 30rem) and (orientation: landscape) {
    main {
      --page-width: min(100vw, var(--least-page-width));
      --spare: 0.25rem;
      --other-height: calc(
        var(--gap) + var(--tabs-line)
        + var(--gap) + 2 * var(--frame) + var(--remark-line) + var(--spare)
      );
    }

    h1 { font-size: 1.15rem }
    .remark { font-size: 0.85rem }
    .chair-side { grid-template-columns: min(65%, var(--picture-width)) 1fr; align-items: center }
  }
}
