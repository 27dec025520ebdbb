/* Six columns only fit if the headings wrap, and leave no room for an arrow that isn't shown. */
.standings :global(table :is(th, td)) { min-width: 0 }
.standings :global(th), .standings :global(th *) { white-space: normal }
.standings :global(th:not([aria-sort]) svg) { display: none }
