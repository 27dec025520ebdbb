.scene {
  position: relative;
  overflow: hidden;
  padding-top: 1.5rem;
  border-bottom: .6rem solid light-dark(#7d6244, #3d3022);
  background: linear-gradient(light-dark(#8aa5b3, #141f2b), light-dark(#e4e6d5, #2c4049) 55%);
}

.postcard { --gauge: 0; --bank-height: 5rem; --largest-room: 16px; padding-top: 0; border-radius: .6rem }

.hills { position: absolute; inset: auto 0 0; width: 100%; height: 76% }
.hills :nth-child(1) { fill: light-dark(#b4cbc1, #29423f) }
.hills :nth-child(2) { fill: light-dark(#a0c0a6, #243d35) }
.hills :nth-child(3) { fill: light-dark(#8bb38b, #20382b) }

.rain {
  position: absolute;
  inset: -90px -40px 0;
  background:
    radial-gradient(1px 9px at 12px 20px, #fff, transparent) 0 0 / 47px 90px,
    radial-gradient(1px 7px at 40px 64px, #fff, transparent) 0 0 / 71px 90px;
  opacity: .55;
  transform: skewX(-8deg);
  animation: fall .7s linear infinite;
  pointer-events: none;
}
@keyframes fall { to { transform: skewX(-8deg) translateY(90px) } }

.clouds, .bank {
  position: relative;
  display: grid;
  grid-template-columns: repeat(var(--plots), minmax(0, 1fr));
  padding-inline-start: var(--gauge);
}

.cloud {
  position: relative;
  isolation: isolate;
  display: grid;
  place-items: center;
  justify-self: center;
  width: min(5.5rem, 90%);
  height: 2.1rem;
  border-radius: 2rem;
  background: light-dark(#4d6472, #435665);
  color: #fff;
  font-weight: 700;
}
.cloud::before, .cloud::after {
  content: "";
  position: absolute;
  z-index: -1;
  aspect-ratio: 1;
  border-radius: 50%;
  background: inherit;
}
.cloud::before { width: 46%; top: 0; left: 16%; translate: 0 -36% }
.cloud::after { width: 32%; top: 0; right: 17%; translate: 0 -28% }
.cloud.mine { background: #fff; color: #124e61 }

/* The margin is for the rooms of a house whose stilts reach the top. */
.bank { height: var(--bank-height, clamp(10rem, min(100dvh - var(--around-bank, 37rem), 42vw), 20rem)); margin-top: 2.8rem }

.tick {
  position: absolute;
  inset-inline: 0;
  padding-inline-start: .35rem;
  border-bottom: 1px solid light-dark(#2b45391f, #ffffff17);
  color: light-dark(#27403a, #b8cbc6);
  font-size: .7rem;
  line-height: 1.3;
}

.water {
  position: absolute;
  inset: auto 0 0;
  background: linear-gradient(#3f97b8a8, #17566ed0);
  transition: height 1.1s ease-in-out;
}

/* Ripples, which stay under the surface so that they never seem to wet a dry floor. */
.water::before {
  content: "";
  position: absolute;
  inset: 0 0 0 -30px;
  background: radial-gradient(16px 6px at 50% 0, #e3f6ffb0 92%, transparent) 0 0 / 30px 8px repeat-x;
  animation: drift 2s linear infinite;
}
@keyframes drift { to { transform: translateX(30px) } }

.water span { position: absolute; bottom: calc(100% - .7rem); left: .2rem; padding: 0 .45rem; border-radius: 1rem; background: #124e61; color: #fff; font-size: .8rem; font-weight: 700; line-height: 1.4rem }

@media (prefers-reduced-motion: reduce) {
  .rain, .water::before { animation: none }
  .water { transition: none }
}
