/* The table is stripped down to the dotted lines of a receipt. */
.invoice :global(:is(div, table, tr, td)) {
  border: none;
  border-radius: 0;
  background: none;
  box-shadow: none;
}

.invoice :global(thead) {
  position: absolute;
  clip-path: inset(50%);
}

.invoice :global(tbody td) {
  height: auto;
  padding: 0.2rem 0;
  border-bottom: 1px dotted #b9a48c;
}

.total {
  display: flex;
  justify-content: space-between;
  margin: 0.5rem 0 0;
  font: bold 1.4rem var(--font-heading);
}

.par { margin: 0 }

.stamp {
  width: fit-content;
  margin: 1rem auto 0.5rem;
  padding: 0.2rem 0.75rem;
  border: 5px double;
  border-radius: 0.5rem;
  color: #b92d27;
  font: bold 1.15rem var(--font-heading);
  text-transform: uppercase;
  rotate: -5deg;
}

.stamp.model, .stamp.brave { color: #1d7050 }

@media (prefers-reduced-motion: no-preference) {
  .stamp { animation: thump 250ms 400ms ease-in backwards }
}

@keyframes thump {
  from { opacity: 0; scale: 1.4 }
}
