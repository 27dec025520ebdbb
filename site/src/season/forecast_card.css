.forecast { display: grid; gap: .45rem }
.forecast > * { margin: 0 }
strong { white-space: nowrap }
.muted { font-size: .875rem }

.forecast > .odds { display: flex; align-items: end; gap: 2px; height: 2.6rem; margin-bottom: 1.2rem }
.odds div { position: relative; flex: 1; min-height: 2px; border-radius: 3px 3px 0 0; background: var(--water) }
.odds span { position: absolute; top: 100%; left: 50%; translate: -50%; color: var(--muted-foreground); font-size: .75rem; white-space: nowrap }
