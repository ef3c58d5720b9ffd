.discomfort { min-width: 0 }

.discomfort p {
  margin: 0 0 var(--small-gap);
  font-size: 1rem;
  display: flex;
  justify-content: space-between;
  gap: 0.5rem;
  white-space: nowrap;
  font-variant-numeric: tabular-nums;
}

#forecast, .key-hint { overflow: hidden; text-overflow: ellipsis }

.track {
  height: var(--bar-height);
  overflow: hidden;
  border: 3px solid var(--ink);
  border-radius: 1rem;
  background: var(--paper);
}

.track div { height: 100%; background: #e9a23b }
.track .dire { background: #d23b34 }

@media (pointer: coarse) {
  .key-hint { display: none }
}
