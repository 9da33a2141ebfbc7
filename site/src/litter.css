.litter {
  display: grid;
  grid-template-columns: repeat(6, minmax(0, 1fr));
  gap: 0.25rem clamp(0.5rem, 1.6vw, 1.5rem);
  width: min(100%, 165dvh);
  margin: 0.6rem auto 0;
  padding: 0;
  list-style: none;
}

.bed { position: relative; display: grid; justify-items: center; gap: 0.3rem; margin: 0; text-align: center }
button { position: absolute; inset: 0 0 -0.3rem; width: 100%; border-radius: 1.2rem; cursor: pointer }
button:hover { background: #ffffff0d }
.nest { position: relative; width: min(100%, 21dvh - var(--song-room, 0rem)) }
h2 { margin: 0; font: 700 1.3rem/1.15 var(--font-heading); color: var(--cream) }
h2 small { display: block; font-size: 0.95rem; font-style: italic; font-weight: 400; color: var(--dim) }
.mood { margin: 0; font-size: 0.8rem; line-height: 1.2; color: var(--dim) }

.meter { width: 62%; height: 6px; border-radius: 3px; background: #0006; overflow: hidden }
.meter div { height: 100%; border-radius: 3px; background: var(--lamp); transition: width 0.4s }
.is-asleep .meter div, .is-stirring .meter div { background: var(--moonlight) }
.is-asleep .mood { color: var(--moonlight) }
.is-stirring .mood, .is-fidgeting .mood { color: #ffb39f; font-weight: 700 }

.murmurs { position: absolute; inset: 0; pointer-events: none; font-family: var(--font-heading) }
.murmur {
  position: absolute;
  top: -0.4rem;
  left: 50%;
  translate: -50%;
  font-size: 1.15rem;
  font-weight: 700;
  line-height: 1.4;
  white-space: nowrap;
  color: var(--dim);
  animation: rise 1.3s ease-out both;
}
.murmur.is-soothed { color: #f7a8b4 }
.murmur.is-delighted { color: var(--lamp); font-size: 1.4rem }
.murmur.is-startled, .murmur.is-hurried { color: #ff9d85 }
.murmur.hummed { padding: 0 0.6em; border-radius: 1em; background: var(--note); color: var(--earth); box-shadow: 0 0 1.2em var(--note) }

.zzz { position: absolute; top: 22%; left: 70%; font-size: 1.3rem; font-style: italic; color: var(--moonlight); animation: drift 4.2s linear infinite }
.zzz:nth-child(2) { animation-delay: -1.4s }
.zzz:nth-child(3) { animation-delay: -2.8s }

@keyframes rise {
  0% { opacity: 0; transform: translateY(10px) scale(0.7) }
  15% { opacity: 1 }
  100% { opacity: 0.95; transform: translateY(-4px) }
}

@keyframes drift {
  0% { opacity: 0; transform: scale(0.6) }
  25%, 60% { opacity: 0.9 }
  100% { opacity: 0; transform: translate(22px, var(--drift, -48px)) scale(1.3) }
}
