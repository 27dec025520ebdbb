.plates {
  display: grid;
  grid-template-columns: repeat(var(--plots), minmax(0, 1fr));
  margin: 0;
  padding: 0;
  padding-inline-start: var(--gauge);
  list-style: none;
  text-align: center;
}

.plates > li { padding: .4rem .15rem .65rem; container-type: inline-size; outline-offset: -2px }
.plates > .next { background: color-mix(in srgb, var(--seat) 13%, transparent); box-shadow: inset 0 -3px var(--seat) }

strong { display: block; overflow: hidden; color: var(--seat); text-overflow: ellipsis; white-space: nowrap }

.size { margin: 0 0 .3rem; font-size: .875rem }
.size span:first-child { margin-inline-end: .3rem; font-weight: 700 }

.history { display: inline-grid; grid-template-columns: repeat(4, 1.55rem); gap: 2px; margin: 0; padding: 0; list-style: none; vertical-align: top }
.history li { height: 1.25rem; margin: 0; border-radius: 4px; background: color-mix(in srgb, var(--seat) 22%, transparent); font-size: .75rem; line-height: 1.25rem }
.history li:empty { background: none; box-shadow: inset 0 0 0 1px color-mix(in srgb, var(--seat) 25%, transparent) }
.history .late { background: var(--accent); color: var(--muted-foreground); font-style: italic }

@container (width < 6.6rem) {
  strong, .size { font-size: .75rem }
  .size span:first-child { display: block; margin: 0 }
  .history { grid-template-columns: repeat(2, 1.4rem) }
}
