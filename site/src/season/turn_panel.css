.turn { display: grid; gap: .7rem; padding: .9rem 1rem }
.turn.mine { border-color: var(--ring); box-shadow: 0 0 0 2px var(--ring) }
.turn > * { margin: 0 }

header, footer { display: flex; flex-wrap: nowrap; align-items: center; justify-content: space-between; gap: 1rem }
header > div { display: flex; flex-wrap: wrap; align-items: baseline; gap: 0 .75rem }
header h2 { margin: 0 }
header p, footer p { margin: 0; font-size: .875rem }
.build { flex: none }
.build button { padding-inline: 1.5rem }
.build strong { display: none }

.coming, .coming ol { display: flex; gap: .4rem; min-width: 0; font-size: .875rem }
.coming ol { margin: 0; padding: 0; list-style: none }
.coming li { display: flex; flex: 1 1 0; max-width: max-content; margin: 0; overflow: hidden; color: var(--seat); font-weight: 700 }
.coming span { overflow: hidden; text-overflow: ellipsis; white-space: nowrap }
.coming li + li::before { content: "›" / ""; margin-inline-end: .4rem; color: var(--muted-foreground) }

.choices { display: grid; grid-template-columns: repeat(auto-fit, minmax(8.5rem, 1fr)); gap: .5rem }

.choice {
  display: flex;
  flex-wrap: wrap;
  justify-content: space-between;
  gap: .35rem .3rem;
  padding: .6rem;
  border: 1px solid var(--input);
  border-radius: var(--radius);
}
.choice:hover { background: var(--muted) }
.choice[aria-pressed=true] { border-color: var(--ring); background: var(--selected); box-shadow: inset 0 0 0 1px var(--ring) }

.gain { display: inline-flex; align-items: center; gap: .2rem; font-weight: 700; white-space: nowrap }
.gain.nothing { color: var(--muted-foreground); font-weight: 400 }

.outlook { display: grid; width: 100%; color: var(--muted-foreground); font-size: .8rem; line-height: 1.35; text-align: start }
.outlook::after {
  content: "";
  height: 4px;
  margin-top: .3rem;
  border-radius: 2px;
  background: linear-gradient(to right, var(--success-mark) var(--chance), var(--accent) 0);
}

/* On a phone, the choices share one row. */
@media (width < 32rem) {
  .turn { gap: .4rem; padding-block: .6rem }
  .choices { grid-template-columns: none; grid-auto-columns: minmax(0, 1fr); grid-auto-flow: column; gap: .25rem }
  .choice { align-content: start; gap: 0 .3rem; min-width: 0; padding: .35rem .25rem; font-size: .8rem }
  .gain { width: 100% }
  .choices:has(> :nth-child(4)) .gain :global(svg) { display: none }
  .outlook { margin-top: .15rem; font-size: .7rem; line-height: 1.2 }
}

/* Whichever way it's held, on your turn Build stays at the foot of the screen. */
@media (width < 32rem) or (height < 32rem) {
  .mine .build { position: fixed; inset: auto 0 0; z-index: 2; padding: .4rem .6rem; border-top: 1px solid var(--border); background: var(--card) }
  .mine .build button { width: 100% }
}

/* Held sideways, its first screen ends above the turn's heading. */
@media (height < 32rem) {
  .mine .build { display: flex; align-items: center; gap: 1rem }
  .mine .build strong { display: block; flex: none; padding-inline-start: .4rem; color: var(--primary-text) }
  .mine .build button { flex: 1 }
}
