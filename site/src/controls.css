.controls {
  display: grid;
  grid-template-columns: 1fr 1fr;
  gap: var(--gap) 1.5rem;
  align-items: center;
}

.hold-area {
  cursor: pointer;
  touch-action: none;
  user-select: none;
  -webkit-user-select: none;
  -webkit-touch-callout: none;
  -webkit-tap-highlight-color: transparent;
}

#hold {
  width: 100%;
  height: var(--button-height);
  border: 3px solid var(--ink);
  border-radius: 1rem;
  box-shadow: 0 5px 0 var(--ink);
  font: bold 1.35rem var(--font-heading);
  touch-action: none;
  transition: translate 60ms, box-shadow 60ms;
}

#hold.held {
  translate: 0 4px;
  box-shadow: 0 1px 0 var(--ink);
}

@media (width < 36rem) or (height < 30rem) {
  .controls { grid-template-columns: 1fr }
  .controls > .hold-area { order: 1 }
}
