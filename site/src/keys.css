.keys { display: flex; justify-content: center; align-items: center; gap: clamp(0.35rem, 1.2vw, 0.9rem) }

/* The keys get shorter as they get higher, like a xylophone's bars, but keep room for two rows of marks. */
.key {
  --mark: 1.4rem;
  --marks-top: 0.55rem;
  position: relative;
  display: flex;
  flex: 0 1 6.4rem;
  flex-direction: column;
  justify-content: flex-end;
  align-items: center;
  gap: 0.15rem;
  min-width: 0;
  min-height: calc(clamp(6rem, 16dvh, 8.5rem) - var(--pitch) * 0.3rem);
  padding: calc(var(--marks-top) + var(--mark) * 2 + 3px) 0.2rem 0.5rem;
  border-radius: 1.5rem;
  background: linear-gradient(var(--note), color-mix(in srgb, var(--note) 76%, #5a3320));
  box-shadow: 0 5px 0 color-mix(in srgb, var(--note) 38%, #1e1416), inset 0 2px 0 #fff6;
  color: #2a1a1c;
  touch-action: none;
  user-select: none;
  -webkit-user-select: none;
  transition: translate 0.08s, opacity 1.5s;
}
.key:active { translate: 0 3px }
.key:disabled { opacity: 0.25 }
.key:focus-visible { outline: 3px solid var(--cream); outline-offset: 3px }

.syllable { font: 700 1.5rem/1 var(--font-heading) }
kbd { padding: 0 0.45em; border: 0; background: #0002; box-shadow: none; color: inherit; font-size: 0.75rem }

.hints { position: absolute; inset: var(--marks-top) 0 auto; display: flex; flex-wrap: wrap; justify-content: center; gap: 2px; max-width: 4.6rem; margin: auto }
.dot, .spark { width: var(--mark); height: var(--mark); border-radius: 50%; background: #2a1a1c; font: 700 0.75rem/var(--mark) var(--font-sans); text-align: center }
.dot { color: color-mix(in srgb, var(--quilt) 55%, #fff) }
.spark { color: var(--lamp); font-size: 1rem; box-shadow: 0 0 0 2px #fff9 }

.key:has(.due) { box-shadow: 0 0 0 3px var(--cream), 0 5px 0 3px color-mix(in srgb, var(--note) 38%, #1e1416) }
.due { position: absolute; right: -0.3rem; bottom: -0.4rem; z-index: 1; width: 1.5rem; border-radius: 50%; background: var(--cream); font: 700 1rem/1.5rem var(--font-sans); text-align: center }

.ring {
  position: absolute;
  inset: 0;
  border-radius: inherit;
  background: #fff8;
  box-shadow: 0 0 2.2rem 0.5rem var(--note);
  opacity: 0.2;
  pointer-events: none;
  animation: ring 0.9s ease-out;
}

@keyframes ring { from { opacity: 1 } }
