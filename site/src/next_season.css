.start { display: flex; flex-flow: row wrap; align-items: end; gap: .75rem }
.start > * { margin: 0; align-self: end }
.length { width: 100% }
