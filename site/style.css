@import "stet/look";

/* The build works out the page's colors from this one. `stet doc PAGE-PARTS.look` has the other settings, and the classes. */
@palette { color: #17657d; gray: warm }

:root {
  --radius: .7rem;
  --font-heading: "Iowan Old Style", "Palatino Linotype", Palatino, Georgia, serif;
  --background: light-dark(#fcfaf5, #13110f);
  --water: light-dark(#3f97b8, #3d8fb3);
  --gold: light-dark(#9a6b00, #f0c24b);
  --wood: light-dark(#96683a, #a67c4e);
  --dark-wood: light-dark(#5d3d20, #86603a);
}

/* Each player's color, for their roof and their name. */
.seat-0 { --seat: light-dark(#b8432a, #f08a70) }
.seat-1 { --seat: light-dark(#22609f, #7db6f0) }
.seat-2 { --seat: light-dark(#8f6400, #e8bc4f) }
.seat-3 { --seat: light-dark(#7a45a5, #c49cec) }
.seat-4 { --seat: light-dark(#0e7160, #5fd0b7) }
.seat-5 { --seat: light-dark(#b03572, #f28fbf) }

/* A village's screens have a heading, the game, and a column beside it. */
.village-page {
  --gap: 1rem;
  display: grid;
  grid-template-columns: minmax(0, 1fr);
  align-content: start;
  align-items: start;
  gap: 1rem;
  width: 100%;
  max-width: 74rem;
  margin-inline: auto;
  padding: 1rem clamp(.6rem, 2vw, 1.5rem) 3rem;
}
@media (width >= 62rem) { .village-page:has(> aside) { grid-template-columns: minmax(0, 1fr) 21rem } }

/* The picture and the figures under it leave the same room for the gauge, so that they line up. */
.riverside { --gauge: 1.3rem; overflow: hidden; border: 1px solid var(--border); border-radius: var(--radius); background: var(--card) }

/* On a phone, the page closes up so that a turn fits on the first screen, and every column of scores
   across it. */
@media (width < 32rem) {
  .village-page { gap: .5rem; padding-top: .4rem }
  .village-page > .stack { --gap: .5rem; gap: .5rem }
  .village-page .card { padding-inline: .8rem }
  .village-page table :is(th, td) { min-width: 0; padding-inline: .15rem; font-size: .8rem }
  .village-page table td:first-child { overflow-wrap: anywhere }
}

/* Whichever way a phone is held, this room is for Build. */
@media (width < 32rem) or (height < 32rem) {
  html { scroll-padding-bottom: 4rem }
  .village-page { padding-bottom: 4rem }
}

h1, h2, p { overflow-wrap: anywhere }

.brand { margin-inline: 0 auto; font-family: var(--font-heading); font-size: 1.1rem }

.sign-in { width: 100%; max-width: 24rem; margin-inline: auto }
.signed-out { visibility: hidden }
.sign-in-again { width: 26rem; border: 0; background: none; box-shadow: none }
.sign-in-again[open] { display: grid; gap: 1rem }
.sign-in-again > .row { order: -1 }
.sign-in-again::backdrop { background: var(--background) }
fieldset[name=code] { display: contents }
