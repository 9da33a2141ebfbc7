.page { display: grid; grid-template: auto 1fr / minmax(0, 1fr); min-height: 100dvh; background: var(--earth); color: var(--cream); outline: none }
header, main { position: relative; isolation: isolate }

header { display: flex; align-items: flex-start; justify-content: space-between; gap: 0.5rem; height: clamp(5rem, 14.5dvh, 11rem); padding: clamp(0.5rem, 2dvh, 1.5rem) clamp(0.8rem, 3vw, 2.5rem) }
h1 { margin: 0; font-size: clamp(1.25rem, min(3vw, 5dvh), 2.4rem); font-style: italic; font-weight: 400; color: var(--cream) }
.tally { margin: 0; color: var(--moonlight) }

main { display: grid; grid-template: 1fr auto / minmax(0, 1fr); gap: 0.5rem; padding-bottom: clamp(0.8rem, 2.5dvh, 2rem) }
.burrow { position: relative; display: grid; grid-template-columns: minmax(0, 1fr); align-content: space-evenly; padding: clamp(0.6rem, 4dvh - 1rem, 2rem) clamp(0.6rem, 6vw, 9rem) }
.keyboard { padding: 0 0.6rem }

.tools { display: flex; gap: 0.15rem }
.tools button { color: var(--cream) }

/* A high-contrast theme colors the icons but not the sky, so they need a ground of their own. */
@media (forced-colors: active) { .tools button { background: ButtonFace; color: ButtonText } }
