@import "stet/look";

@palette { color: #f0a63c; gray: warm }

:root {
  --radius: 10px;
  --font-heading: "Iowan Old Style", "Palatino Linotype", Palatino, Georgia, "Liberation Serif", serif;
  --gold: #ffc95e;
  --calm: #8fe0cf;
  --angry: #ff9078;
  --cream: #fbeed6;
  --faded: #d3b79c;
  --well: rgb(20 8 10 / 0.38);
}

body {
  min-height: 100dvh;
  background: #24141b linear-gradient(#1f1420, #3a1d1e 60%, #5a2c1b);
}

.page {
  /* The board is as wide as it can be while the whole page still fits the window's height. */
  --board-width: max(34rem, (100dvh - 10.5rem - var(--label-size)) * 11 / 8 + var(--label-size));
  --label-size: 1.25rem;
  --side-width: 19rem;
  max-width: calc(var(--board-width) + var(--side-width) + 4rem);
  margin-inline: auto;
  padding: 0 1.25rem 0.75rem;
  background: none;
  color: var(--cream);
}

.page > header {
  display: flex;
  align-items: center;
  gap: 0.5rem;
  min-height: 4.25rem;
  margin: 0;
  padding: 0;
}

h1 {
  margin: 0 auto 0 0;
  color: var(--gold);
  font-size: 1.75rem;
  white-space: nowrap;
}

main {
  display: grid;
  grid-template:
    "board intro" auto
    "board tally" auto
    "board feuds" 1fr
    "report controls" auto
    / minmax(0, 1fr) var(--side-width);
  gap: 0.75rem 1.5rem;
}

/* A short window can show the board together with the line under it. */
.board {
  grid-area: board;
  place-self: start center;
  width: min(100%, max(17rem, (100svh - 6.5rem - var(--label-size)) * 11 / 8) + var(--label-size));
}

main.maker {
  grid-template:
    "board name" auto
    "board tools" 1fr
    "board controls" auto
    "report controls" auto
    / minmax(0, 1fr) var(--side-width);
}

.intro { grid-area: intro }
.report { grid-area: report }
.controls { grid-area: controls }

h2,
.report p {
  margin: 0;
}

h2 {
  font-family: var(--font-heading);
}

/* A player's name for an oasis may be one long word. */
.intro,
.notice,
dialog {
  overflow-wrap: anywhere;
}

.intro h2 {
  font-size: 1.7rem;
}

.intro p {
  color: var(--faded);
}

.report {
  display: grid;
  min-height: 4.75rem;
  border-radius: 14px;
  background: var(--well);
}

.notice {
  align-content: center;
  padding: 0.5rem 1.25rem;
  border-radius: inherit;
  font-size: 1.05rem;
  text-align: center;
  text-wrap: balance;
}

.forecast-notice {
  color: var(--gold);
}

.hint-notice {
  background: rgb(255 201 94 / 0.16);
  color: var(--gold);
}

.refusal-notice {
  background: rgb(190 44 30 / 0.4);
  color: #ffe0d6;
}

.controls {
  display: grid;
  grid-template-columns: 1fr 1fr;
  gap: 0.4rem;
  align-content: start;
}

.controls button {
  min-height: 2.15rem;
}

.controls .primary {
  grid-column: 1 / -1;
}

.controls button:not(.primary) {
  border-color: rgb(255 220 170 / 0.2);
  background: rgb(255 220 170 / 0.1);
  color: var(--cream);
}

.controls button:not(.primary):enabled:hover {
  background: rgb(255 220 170 / 0.2);
}

.maker .controls {
  align-content: end;
}

.own {
  display: grid;
  grid-auto-flow: column;
  flex: none;
  gap: 0.25rem;
}

.own button {
  width: 3.75rem;
  height: 2.75rem;
  padding-inline: 0.25rem;
  border-radius: 10px;
  background: rgb(255 220 170 / 0.1);
  color: var(--cream);
  font-size: 0.8rem;
  font-weight: 600;
  line-height: 1.15;
  text-align: center;
  white-space: normal;
}

.own button:hover {
  background: rgb(255 220 170 / 0.2);
}

.own button[aria-current="true"] {
  box-shadow: inset 0 0 0 2px var(--gold);
  color: var(--gold);
}

.page > header > button svg {
  width: 1.35rem;
  height: 1.35rem;
}

.page > header > button {
  flex: none;
  width: 2.75rem;
  height: 2.75rem;
  background: none;
  color: var(--faded);
}

/* A toast lies over the title, since in the usual corner it would cover the buttons. */
.toasts {
  --toasts-inset: 0.25rem auto auto 0.5rem;
}

dialog.panel {
  width: min(40rem, 100vw - 1rem);
  max-width: none;
}

dialog {
  background: #2e191e;
  color: var(--cream);
}

dialog button:not(.primary, .danger) {
  background: rgb(255 220 170 / 0.1);
}

dialog button:not(.primary, .danger):hover {
  background: rgb(255 220 170 / 0.2);
}

.confirm h2 {
  margin-bottom: 1rem;
}

.panel h2 {
  margin-bottom: 1rem;
  color: var(--gold);
  font-size: 1.7rem;
  outline: none;
}

.panel p,
.help li {
  color: var(--faded);
}

.help li + li {
  margin-top: 0.5rem;
}

.help b {
  color: var(--cream);
}

@media (max-width: 56rem) {
  .page {
    max-width: 46rem;
    padding-inline: 0.5rem;
  }

  .page > header {
    flex-wrap: wrap;
    row-gap: 0;
    padding-bottom: 0.25rem;
  }

  .page > header nav {
    flex: 1 1 calc(100% - 4.25rem);
    order: 1;
  }

  .own {
    grid-auto-flow: row;
    order: 1;
  }

  h1 {
    font-size: 1.35rem;
  }

  main {
    grid-template: "intro" "board" "report" "controls" "tally" "feuds" / minmax(0, 1fr);
    gap: 0.5rem;
  }

  main.maker {
    grid-template: "name" "tools" "board" "report" "controls" / minmax(0, 1fr);
    gap: 0.3rem;
  }
}

@media (max-width: 56rem), (max-height: 35rem) {
  .controls {
    display: flex;
    flex-wrap: wrap;
  }

  .controls button {
    flex: 1;
    min-height: 2.75rem;
    padding-inline: 0.4rem;
  }

  .maker .controls :where(svg) {
    display: none;
  }
}

/* On a phone, either way up, the advice, the board and a long forecast have to show together. */
@media (max-width: 40rem), (max-height: 35rem) {
  .intro h2 {
    font-size: 1.25rem;
  }

  .intro p {
    margin-top: 0;
    font-size: 0.875rem;
    line-height: 1.3;
  }

  /* There's room for four lines, so that the buttons stay put as a forecast comes and goes. */
  .report {
    min-height: 5.75rem;
  }

  .notice {
    padding: 0.4rem 0.6rem;
    font-size: 0.95rem;
    line-height: 1.3;
  }

  .maker .report {
    min-height: 2.75rem;
  }

  .maker .notice {
    padding-block: 0;
  }
}

/* In a low, wide window the board takes the height under the header, with the rest beside it. */
@media (max-height: 35rem) and (min-width: 40rem) and (min-aspect-ratio: 3 / 2) {
  .page {
    --board-width: calc(var(--picture-height) * 11 / 8 + var(--label-size));
    --picture-height: max(12rem, 100svh - 3.5rem - var(--label-size));
    max-width: calc(var(--board-width) + 28rem);
  }

  .page > header {
    flex-wrap: nowrap;
    min-height: 3rem;
    padding: 0;
  }

  .page > header nav {
    flex: 0 1 auto;
    order: 0;
  }

  .own {
    grid-auto-flow: column;
    order: 0;
  }

  main {
    grid-template:
      "board intro" auto
      "board report" auto
      "board controls" auto
      "board tally" 1fr
      "feuds feuds" auto
      / minmax(0, var(--board-width)) minmax(var(--side-width), 1fr);
    gap: 0.5rem 0.75rem;
  }

  main.maker {
    grid-template:
      "board name" auto
      "board tools" auto
      "board report" 1fr
      "board controls" auto
      / minmax(0, var(--board-width)) minmax(var(--side-width), 1fr);
    gap: 0.5rem 0.75rem;
  }

  .board {
    width: 100%;
  }

  .tally {
    align-self: start;
  }

  /* The title gives its room to the row of oases. */
  @media (max-width: 52rem) {
    h1 {
      width: 0;
      overflow: hidden;
    }
  }
}

/* In high contrast, the look lets a chosen button keep its own colors. Ours need the dark page
   behind them, so it takes the theme's. */
@media (forced-colors: active) {
  button:is([aria-current="true"], [aria-pressed="true"]) {
    background: Highlight !important;
    box-shadow: none !important;
    color: HighlightText !important;
  }

  button:is([aria-current="true"], [aria-pressed="true"]) * {
    background: none !important;
    color: inherit !important;
  }

  /* The border that buttons get here would push "Make an oasis" onto a third line. */
  .own button {
    padding-inline: calc(0.25rem - 1px);
  }
}
