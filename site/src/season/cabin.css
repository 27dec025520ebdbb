.house { position: relative; height: 100%; container-type: inline-size }

/* Two posts, with braces between them. */
.stilts {
  --room: min(var(--largest-room, 28px), 22cqw);
  --brace: transparent calc(50% - 1.2px), var(--wood) 0 calc(50% + 1.2px), transparent 0;
  position: absolute;
  inset: auto 0 0;
  width: calc(var(--room) * var(--across));
  margin-inline: auto;
  border-inline: calc(var(--room) / 7) solid var(--dark-wood);
  background: linear-gradient(to top right, var(--brace)), linear-gradient(to top left, var(--brace));
  background-position: bottom;
  background-size: 100% 28px;
  transition: height .9s ease-out, width .4s;
}

.cabin {
  position: absolute;
  bottom: 100%;
  left: 50%;
  translate: -50%;
  display: grid;
  justify-items: center;
  padding-inline: calc(var(--room) / 5);
  border-bottom: 3px solid var(--dark-wood);
}

.floor { position: relative; display: flex }

/* Each floor has eaves, and the top one has a roof. */
.floor::before {
  content: "";
  position: absolute;
  inset: auto calc(var(--room) / -4) calc(100% - 1px);
  height: 5px;
  background: var(--seat);
  clip-path: polygon(5px 0, calc(100% - 5px) 0, 100% 100%, 0 100%);
}
.floor + .floor { margin-top: 4px }
.floor:first-child::before {
  height: calc(var(--room) * .65);
  clip-path: polygon(28% 0, 72% 0, 100% 100%, 0 100%);
}

.room {
  display: grid;
  place-items: center;
  width: var(--room);
  height: calc(var(--room) * .78);
  background: repeating-linear-gradient(light-dark(#e8c896, #a88658) 0 4px, light-dark(#d9b47c, #967446) 0 5px);
  box-shadow: inset 0 0 0 .5px var(--dark-wood);
  transition: scale .4s ease-out;
}

.room::after {
  content: "";
  width: 42%;
  height: 50%;
  border: 1px solid var(--dark-wood);
  border-radius: 40% 40% 0 0;
  background: #ffd75e;
  box-shadow: 0 0 7px #ffc93c;
}

/* The lamps go out once the water has had time to reach them. */
.flooded .cabin { filter: saturate(.35) brightness(.85); rotate: -5deg; transition: filter .5s .8s, rotate .8s .8s }
.flooded .room::after { background: #2c3438; box-shadow: none; transition: all .3s .8s }

@starting-style { .room { scale: 0 } }
@media (prefers-reduced-motion: reduce) { .stilts, .room { transition: none } }
