li {
  flex-wrap: wrap;
}

.entry {
  flex: 1 1 10rem;
  min-width: 0;
}

.entry small {
  display: flex;
  align-items: center;
  gap: 0.6rem;
  color: var(--faded);
}

.entry small :global(.stars) {
  font-size: 0.9rem;
}

.actions {
  display: flex;
  flex: none;
  gap: 0.4rem;
}

.actions button {
  min-height: 2.75rem;
}
