.turn { display: grid; gap: .7rem; padding: .9rem 1rem }
.turn.mine { border-color: var(--ring); box-shadow: 0 0 0 2px var(--ring) }
.turn > * { margin: 0 }

header, footer { display: flex; flex-wrap: nowrap; align-items: center; justify-content: space-between; gap: 1rem }
header > div { display: flex; flex-wrap: wrap; align-items: baseline; gap: 0 .75rem }
header h2 { margin: 0 }
header p, footer p { margin: 0; font-size: .875rem }
footer button { flex: none; padding-inline: 1.5rem }

.coming, .coming ol { display: flex; gap: .4rem; min-width: 0; font-size: .875rem }
.coming ol { margin: 0; padding: 0; list-style: none }
.coming li { flex: 1 1 0; max-width: max-content; margin: 0; overflow: hidden; color: var(--seat); font-weight: 700; text-overflow: ellipsis; white-space: nowrap }
.coming li + li::before { content: "›" / ""; margin-inline-end: .4rem; color: var(--muted-foreground) }

.choices { display: grid; grid-template-columns: repeat(auto-fit, minmax(8.5rem, 1fr)); gap: .5rem }

.choice {
  display: flex;
  flex-wrap: wrap;
  justify-content: space-between;
  gap: .35rem .3rem;
  padding: .6rem;
  border: 1px solid var(--input);
  border-radius: var(--radius);
}
.choice:hover { background: var(--muted) }
.choice[aria-pressed=true] { border-color: var(--ring); background: var(--selected); box-shadow: inset 0 0 0 1px var(--ring) }

.gain { display: inline-flex; align-items: center; gap: .2rem; font-weight: 700; white-space: nowrap }
.gain.nothing { color: var(--muted-foreground); font-weight: 400 }

.outlook { display: grid; width: 100%; color: var(--muted-foreground); font-size: .8rem; line-height: 1.35; text-align: start }
.outlook::after {
  content: "";
  height: 4px;
  margin-top: .3rem;
  border-radius: 2px;
  background: linear-gradient(to right, var(--success-mark) var(--chance), var(--accent) 0);
}
