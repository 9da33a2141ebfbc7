.page { display: grid; grid-template: auto 1fr / minmax(0, 1fr); min-height: 100dvh; background: var(--earth); color: var(--cream); outline: none }
header, main { position: relative; isolation: isolate }

header { display: flex; align-items: flex-start; justify-content: space-between; gap: 0.5rem; height: clamp(5rem, 14.5dvh, 11rem); padding: clamp(0.5rem, 2dvh, 1.5rem) clamp(0.8rem, 3vw, 2.5rem) }
h1 { margin: 0; font-size: clamp(1.25rem, min(3vw, 5dvh), 2.4rem); font-style: italic; font-weight: 400; color: var(--cream) }
.tally { margin: 0; color: var(--moonlight) }

main { display: grid; grid-template: 1fr auto / minmax(0, 1fr); gap: 0.5rem; padding-bottom: clamp(0.8rem, 2.5dvh, 2rem) }
/* The nests give up the height that the song takes. */
.has-song { --song-room: 3rem }
.burrow { position: relative; display: grid; grid-template-columns: minmax(0, 1fr); align-content: space-evenly; padding: clamp(0.6rem, 4dvh - 1rem, 2rem) clamp(0.6rem, 6vw, 9rem) }
.keyboard { padding: 0 0.6rem }

.tools { display: flex; gap: 0.15rem }
.tools button { color: var(--cream) }

/* A small screen doesn't scroll. The nests take whatever height the rest leaves them. */
@media (max-width: 700px), (max-height: 560px) {
  .page { height: max(100dvh, 20rem); grid-template-rows: auto minmax(0, 1fr) }
  main { grid-template-rows: minmax(0, 1fr) auto }
  .burrow { display: flex; flex-direction: column; justify-content: space-evenly }
}

@media (max-width: 700px) and (orientation: portrait) { .page { height: max(100dvh, 28rem) } }

@media (max-width: 700px) {
  header { height: clamp(4.5rem, 11dvh, 7rem) }
  .tally { font-size: 0.85rem }
  .tools { gap: 0 }
}

@media (max-height: 560px) {
  header { height: 3.2rem; padding-top: 0.2rem }
  hgroup { display: flex; align-items: baseline; gap: 1rem }
  .has-song { --song-room: 1.4rem }
  main { padding-bottom: 0.6rem; gap: 0.2rem }
  .burrow { padding-block: 0.3rem 0 }
}

@media (max-width: 700px) and (max-height: 560px), (max-height: 400px) {
  header { height: 2.8rem; padding-block: 0; align-items: center }
  .burrow { padding: 0.2rem 0.6rem 0 }
}

/* With no room for it beside the buttons, the title is left to screen readers. */
@media (max-width: 359px), (max-width: 560px) and (max-height: 600px) {
  header { height: 2.8rem; padding: 0 0.5rem; align-items: center; gap: 0 }
  .tally { font-size: 0.8rem }
  h1 { position: absolute; clip-path: inset(50%) }
}

/* Here the garland gives way to a song, or on the shortest screens to the nests. */
@media (max-width: 700px) and (max-height: 760px) { .has-song { --garland-display: none; --song-room: 0rem } }
@media (max-width: 700px) and (max-height: 639px) { main { --garland-display: none } }

/* A high-contrast theme colors the icons but not the sky, so they need a ground of their own. */
@media (forced-colors: active) { .tools button { background: ButtonFace; color: ButtonText } }
