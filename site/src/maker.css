.name {
  display: flex;
  grid-area: name;
  align-items: center;
  gap: 0.6rem;
  margin: 0;
  color: var(--faded);
}

.name input {
  flex: 1;
  min-width: 0;
  border-color: rgb(255 220 170 / 0.4);
  background: var(--well);
  color: var(--cream);
  font-size: 1rem;
}

.tools {
  display: grid;
  grid-area: tools;
  grid-template-columns: repeat(4, minmax(0, 1fr));
  gap: 0.25rem;
  align-content: start;
}

.tools button {
  display: grid;
  place-content: center;
  justify-items: center;
  gap: 0.2rem;
  min-width: 0;
  min-height: 4.5rem;
  border-radius: 10px;
  background: var(--well);
  text-align: center;
  touch-action: manipulation;
}

.tools button:hover {
  background: rgb(255 220 170 / 0.16);
}

.tools button[aria-pressed="true"] {
  background: rgb(255 201 94 / 0.18);
  box-shadow: inset 0 0 0 2px var(--gold);
}

.tools small {
  color: var(--faded);
  font-size: 0.72rem;
  line-height: 1;
}

.emblem > span,
.emblem :global(canvas) {
  display: grid;
  place-content: center;
  width: 2rem;
  height: 2rem;
  color: var(--cream);
}

.emblem > span {
  border-radius: 7px;
}

.emblem :global(svg) {
  width: 1.35rem;
  height: 1.35rem;
}

.emblem > .sand { background: #efcd8e }
.emblem > .rock { background: #875d49 }
.emblem > .palm { background: #3f7d3f }
.emblem > .shallow { background: #43b9c4 }
.emblem > .deep { background: #1a6fa6 }
.emblem > .fish { color: #f9772f }

.sources {
  display: grid;
  grid-template-columns: repeat(auto-fill, minmax(12rem, 1fr));
  gap: 0.4rem;
}

.sources button {
  justify-content: start;
  min-height: 2.75rem;
  text-align: start;
  white-space: normal;
}

/* Where room is short the tools take two rows, and the line names the one that's chosen. */
@media (max-width: 56rem), (max-height: 35rem) {
  .tools {
    grid-template-columns: repeat(8, minmax(0, 1fr));
    gap: 0.15rem;
  }

  .tools button {
    min-height: 2.5rem;
  }

  .tools small {
    display: none;
  }
}
