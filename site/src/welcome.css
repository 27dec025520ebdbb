.welcome { display: grid; align-items: center; gap: 1.5rem 3rem }
@media (width >= 52rem) { .welcome { grid-template-columns: minmax(0, 1fr) 22rem } }

h1 { font-size: clamp(1.8rem, 4vw, 2.6rem); line-height: 1.1 }
h1 + p { font-size: 1.1rem }
