.start { display: flex; flex-flow: row wrap; align-items: end; gap: .75rem }
.start > * { margin: 0; align-self: end }

.gathering { --bank-height: 5rem }
.rules { grid-column: 1 / -1 }
