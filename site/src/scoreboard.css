nav {
  display: grid;
  grid-template-columns: repeat(12, minmax(0, 2.75rem));
  gap: 0.25rem;
}

nav button {
  display: grid;
  place-content: center;
  gap: 0.15rem;
  height: 2.75rem;
  border-radius: 10px;
  background: var(--well);
  color: var(--faded);
  font-weight: 600;
  line-height: 1;
  text-align: center;
}

nav button.won {
  color: var(--cream);
}

nav button:hover {
  background: rgb(255 220 170 / 0.16);
}

nav button[aria-current="true"] {
  background: rgb(255 201 94 / 0.18);
  box-shadow: inset 0 0 0 2px var(--gold);
  color: var(--gold);
}

.stars {
  display: flex;
  color: rgb(255 230 190 / 0.18);
  font-size: 0.6rem;
}

.stars span {
  display: flex;
}

.stars :global(svg) {
  width: 1em;
  height: 1em;
  fill: currentColor;
  stroke: none;
}

.earned {
  color: var(--gold);
}

/* High contrast gives all the stars one color, so those that aren't earned are hollow. */
@media (forced-colors: active) {
  .stars :not(.earned) > :global(svg) {
    fill: none;
    stroke: currentColor;
    stroke-width: 1.5;
  }
}

.tally {
  display: grid;
  grid-area: tally;
  grid-template-columns: repeat(3, 1fr);
  margin: 0;
  padding: 0.55rem 0;
  border-radius: 14px;
  background: var(--well);
  text-align: center;
}

.tally div {
  display: block;
  margin: 0;
}

.tally dt {
  color: var(--faded);
  font-size: 0.8rem;
  font-weight: 400;
}

.tally dd {
  margin: 0;
  color: var(--cream);
  font: 700 1.8rem / 1.15 var(--font-heading);
  font-variant-numeric: lining-nums;
}

.tally div:first-child dd {
  color: var(--gold);
}

.tally div.over dd {
  color: var(--angry);
}

.victory {
  display: flex;
  flex-wrap: wrap;
  align-items: center;
  gap: 0.5rem 1rem;
  padding: 0.5rem 1.25rem;
  border-radius: inherit;
  background: linear-gradient(100deg, #14685f, #164a66);
}

.victory .stars {
  font-size: 2.2rem;
}

.verdict {
  flex: 1 1 9rem;
}

.verdict h2 {
  font-size: 1.5rem;
}

.victory button {
  min-height: 2.75rem;
  padding-inline: 1.25rem;
  font-size: 1rem;
}

@media (prefers-reduced-motion: no-preference) {
  .victory .earned {
    animation: pop 0.45s 0.3s backwards cubic-bezier(0.3, 1.8, 0.5, 1);
  }

  .victory .earned:nth-child(2) { animation-delay: 0.5s }
  .victory .earned:nth-child(3) { animation-delay: 0.7s }
}

@keyframes pop {
  from { transform: scale(0) rotate(-60deg) }
}

@media (max-width: 56rem) {
  nav {
    grid-template-columns: repeat(6, 1fr);
  }

  .victory button {
    flex: 1 0 100%;
  }
}

/* A phone on its side has the height for only one row of oases. */
@media (max-height: 35rem) and (min-width: 40rem) and (min-aspect-ratio: 3 / 2) {
  nav {
    grid-template-columns: repeat(12, minmax(0, 2.75rem));
  }
}
