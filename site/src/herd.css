.herd {
  display: grid;
  grid-area: feuds;
  gap: 0.75rem;
  align-content: start;
}

h3 {
  margin-bottom: 0.35rem;
  color: var(--faded);
  font: 600 0.72rem var(--font-sans);
  letter-spacing: 0.1em;
  text-transform: uppercase;
}

ul,
ol {
  margin: 0;
  padding: 0;
  list-style: none;
}

canvas {
  display: block;
  flex: none;
  width: 2.4rem;
  border-radius: 50%;
  background: #f3d9a0;
}

.feuds {
  display: grid;
  gap: 0.3rem;
}

.feuds li {
  display: flex;
  align-items: center;
  gap: 0.3rem;
  margin: 0;
  padding: 0.25rem 0.4rem;
  border-radius: 1.5rem;
  background: var(--well);
  color: var(--angry);
  transition: color 0.4s, background-color 0.4s;
}

.feuds li.parted {
  background: rgb(40 150 130 / 0.22);
  color: var(--calm);
}

.feuds div {
  display: grid;
  margin-inline-start: 0.4rem;
  line-height: 1.25;
}

.feuds small {
  color: inherit;
}

.names {
  color: var(--cream);
}

.names::first-letter {
  text-transform: uppercase;
}

.sizes {
  display: flex;
  gap: 0.2rem;
}

.sizes li {
  flex: 0 1 2.4rem;
  min-width: 0;
  margin: 0;
}

.sizes canvas {
  width: 100%;
}

/* In a low window, each pair takes one line, so that five of them still fit beside the board. */
@media (max-height: 44rem) and (min-width: 56rem) {
  canvas {
    width: 1.6rem;
  }

  .feuds li {
    padding-block: 0.15rem;
  }

  .feuds div {
    display: flex;
    flex: 1;
    align-items: baseline;
    justify-content: space-between;
    margin-inline: 0.1rem 0.2rem;
    font-size: 0.8rem;
  }

  .feuds small {
    font-size: 0.7rem;
  }
}
