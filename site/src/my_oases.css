li {
  flex-wrap: wrap;
}

.entry {
  flex: 1 1 10rem;
  min-width: 0;
}

.entry small {
  display: flex;
  align-items: center;
  gap: 0.6rem;
  color: var(--faded);
}

.entry small :global(.stars) {
  font-size: 0.9rem;
}

/* On a narrow screen the buttons give up their padding, and stay side by side. */
.actions {
  display: flex;
  flex: 0 1 18rem;
  gap: 0.4rem;
}

.actions button {
  flex: auto;
  min-width: 2.75rem;
  min-height: 2.75rem;
  padding-inline: 0.25rem;
  white-space: nowrap;
}
