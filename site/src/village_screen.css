.gathering { --bank-height: 5rem }
.rules { grid-column: 1 / -1 }
