.garland {
  --bead: clamp(1.35rem, 3.8dvh, 2rem);
  --gap: calc(var(--bead) * 0.52);
  position: relative;
  flex: none;
  margin-inline: auto;
  width: min(100%, 56rem);
  height: calc(var(--bead) * 2 + var(--gap) * 4);
  overflow: hidden;
  mask-image: linear-gradient(90deg, transparent, #000 22%, #000 90%, transparent);
}

.thread, .bead { position: absolute; bottom: calc(var(--bead) + var(--pitch) * var(--gap)) }
.thread { inset-inline: 0; height: 1px; background: var(--note); opacity: 0.28 }

/* A bead glows more brightly for each voice that hums it. */
.bead {
  left: 80%;
  translate: calc(var(--age) * var(--bead) * -1.35 - 50%) 50%;
  filter: drop-shadow(0 0 calc(var(--voices) * 1.5px) var(--note));
  transition: translate 0.7s ease-out;
  animation: pop 0.4s ease-out;
}

.bead span {
  display: grid;
  place-items: center;
  width: var(--bead);
  height: var(--bead);
  border-radius: 50%;
  background: var(--note);
  color: var(--earth);
  font: 700 calc(var(--bead) * 0.46) / 1 var(--font-heading);
}

.sung span {
  width: calc(var(--bead) * 1.5);
  height: calc(var(--bead) * 1.5);
  border-radius: 0;
  clip-path: polygon(50% 0, 67% 27%, 98% 35%, 77% 59%, 79% 91%, 50% 79%, 21% 91%, 23% 59%, 2% 35%, 33% 27%);
}

@keyframes pop { from { scale: 0.2; opacity: 0 } }
