ol { display: grid; grid-template-columns: repeat(auto-fit, minmax(15.5rem, 1fr)); gap: 1.1rem 1.5rem; margin: 1rem 0 0; padding: 0; list-style: none }
li { display: flex; gap: .75rem; margin: 0 }
span { display: grid; flex: none; place-items: center; width: 2.2rem; height: 2.2rem; border-radius: 50%; background: var(--selected); color: var(--primary-text) }
p { margin: .15rem 0 0 }
