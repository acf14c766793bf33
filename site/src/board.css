.board {
  display: grid;
  grid-template:
    ". letters" var(--label-size)
    "numbers picture" auto
    / var(--label-size) minmax(0, 1fr);
}

.letters,
.numbers {
  display: grid;
  place-items: center;
  color: var(--cream);
  font-size: calc(var(--label-size) * 0.75);
  font-weight: 700;
  line-height: 1;
}

.letters {
  grid-area: letters;
  grid-template-columns: repeat(11, 1fr);
}

.numbers {
  grid-area: numbers;
  grid-template-rows: repeat(8, 1fr);
}

.picture {
  grid-area: picture;
  position: relative;
  aspect-ratio: 11 / 8;
  overflow: hidden;
  border-radius: 18px;
  background: #efcd8e;
  box-shadow: 0 0 0 1px #0006, 0 18px 50px -12px #000a;
}

canvas,
.squares {
  position: absolute;
  inset: 0;
  width: 100%;
  height: 100%;
}

.squares {
  display: grid;
  grid-template: repeat(8, 1fr) / repeat(11, 1fr);
}

.squares button {
  min-width: 0;
  min-height: 0;
  border-radius: 16%;
  background: none;
  cursor: default;
  touch-action: manipulation;
  -webkit-tap-highlight-color: transparent;
}

.squares button.edge,
.drawn button {
  cursor: pointer;
}

@media (hover: hover) {
  .drawn button:hover {
    background: rgb(255 255 255 / 0.3);
  }
}

.squares button:focus-visible {
  outline: 3px solid #2a160e;
  outline-offset: -3px;
}
