.progress { display: flex; align-items: center; gap: .4rem; margin: 0; color: var(--gold); font-weight: 700 }

.champions {
  position: relative;
  isolation: isolate;
  overflow: hidden;
  display: grid;
  justify-items: center;
  gap: .25rem;
  padding: 1.1rem 1rem;
  border: 2px solid var(--gold);
  border-radius: var(--radius);
  background: radial-gradient(circle at 50% 0, light-dark(#ffe9a3, #5a4410), light-dark(#fff8e1, #2a210c) 75%);
  text-align: center;
  animation: arrive .6s ease-out;
}
.champions h2 { margin: 0; font: 700 clamp(1.5rem, 5vw, 2.2rem)/1.2 var(--font-heading) }
.champions p { margin: 0 }
.trophy { color: var(--gold); font-size: 2.8rem; line-height: 1; animation: lift 1.2s ease-out }

/* Confetti, which falls for a few seconds and then lies where it's drawn. */
i {
  position: absolute;
  z-index: -1;
  top: calc(45% + 40% * sin(var(--piece) * 2.4rad));
  left: calc(2% + var(--piece) * 6.3%);
  width: .45rem;
  height: .75rem;
  background: hsl(calc(var(--piece) * 67) 75% 58% / .55);
  rotate: calc(var(--piece) * 47deg);
  animation: flutter calc(3s + 1s * cos(var(--piece) * 1.7rad)) ease-out;
}

@keyframes arrive { from { opacity: 0; scale: .9 } }
@keyframes lift { from { translate: 0 1.5rem; scale: .3 } 60% { scale: 1.25 } }
@keyframes flutter { from { translate: 0 -14rem; rotate: -540deg } }
@media (prefers-reduced-motion: reduce) { .champions, .trophy, i { animation: none } }
