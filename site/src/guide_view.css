.guide {
  grid-column: 1 / -1;
  display: grid;
  grid-template-columns: 10.5rem minmax(0, 1fr);
  gap: 0 0.75rem;
  align-items: end;
}

.guide.off { visibility: hidden }

#countdown {
  display: grid;
  align-items: center;
  height: var(--ribbon-height);
  margin: 0 0 var(--below-ribbon);
  font-size: 0.95rem;
  font-weight: bold;
  font-variant-numeric: tabular-nums;
  line-height: 1;
}

#countdown.open { color: #1a6647 }

/* The marks' names go in the margins above and below it. */
.timeline {
  display: flex;
  height: var(--ribbon-height);
  margin: var(--above-ribbon) 0 var(--below-ribbon);
  padding: 3px;
  border-radius: 0.5rem 0 0 0.5rem;
  background: var(--ink);
  font-size: 0.8rem;
  font-weight: bold;
  white-space: nowrap;
}

.now { align-self: center; padding: 0 0.3rem 0 0.15rem; color: var(--paper) }
.ribbon { position: relative; flex: 1; contain: size layout; background: #d9c7a5 }
.strip { position: absolute; inset: 0 }
.strip > div { position: absolute; top: 0; bottom: 0 }

/* A label that doesn't fit wraps to a second line, which is out of sight. */
.stretch {
  display: flex;
  flex-wrap: wrap;
  justify-content: center;
  align-items: center;
  overflow: hidden;
}

/* A clear stretch has no edge, which would hide one that's a pixel wide. */
.harmful, .helpful { box-shadow: inset -1px 0 var(--ink) }

.stretch::before { content: ""; height: 100% }
.stretch span { z-index: 1; border-radius: 0.2rem; background-color: inherit; line-height: 1.2 }

/* The first one's left end stays put, so its pattern has to slide with its right end. */
.stretch:first-child { background-position: right }

.harmful {
  background-image: linear-gradient(
    135deg, #0006 25%, transparent 0 50%, #0006 0 75%, transparent 0
  );
  background-size: 10px 10px;
  color: white;
}

.helpful {
  background-image: radial-gradient(white 1.5px, transparent 2px);
  background-size: 7px 7px;
  color: var(--ink);
}

.strip > .last-chance {
  top: -6px;
  bottom: -6px;
  border: solid #ffc400;
  border-width: 7px 2px;
  box-shadow: 0 0 0 1px var(--ink);
}

.strip > .mark { top: -7px; width: 2px; background: var(--ink) }
.mark span { position: absolute; bottom: 100%; line-height: 1 }

/* A pinch can come just before the outburst, so their names are on opposite sides. */
.strip > .outburst { top: 0; bottom: -7px; width: 5px }
.outburst span { top: 100%; bottom: auto; color: #a3221d }

@media (width < 36rem) or (height < 30rem) {
  .guide { grid-template-columns: minmax(0, 1fr) }
  #countdown { height: var(--countdown-height); margin: 0 0 var(--small-gap) }
}
