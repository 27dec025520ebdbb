.sit-out { display: grid; grid-template-columns: 1fr auto; align-items: center; gap: .5rem }
.sit-out p { margin: 0; font-size: .875rem }
