/* A season's number is its name, so it's set like text, and as the link that it is. */
.floods :global(tr > :first-child) { text-align: start }
.floods .row-link { color: var(--primary-text); text-decoration: underline }

/* Six columns only fit if the headings wrap, and leave no room for an arrow that isn't shown. */
.standings :global(table :is(th, td)) { min-width: 0 }
.standings :global(th), .standings :global(th *) { white-space: normal }
.standings :global(th:not([aria-sort]) svg) { display: none }
.columns { --column-width: 28rem }
