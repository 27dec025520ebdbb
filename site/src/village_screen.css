/* A match's line, and the last flood's, take their room from the picture. */
.village-page:has(:global(.match-banner)) { --around-bank: 42rem }

.gathering { --bank-height: 5rem }
.rules { grid-column: 1 / -1 }
