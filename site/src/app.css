.page { display: grid; grid-template: auto 1fr / minmax(0, 1fr); min-height: 100dvh; background: var(--earth); color: var(--cream) }

header { padding: 1rem 2rem }
h1 { margin: 0; font-size: clamp(1.3rem, 3vw, 2.2rem); font-style: italic; font-weight: 400; color: var(--cream) }
.tally { margin: 0; color: var(--moonlight) }

main { display: grid; align-content: space-evenly; gap: 0.5rem; width: min(100%, 76rem); margin: 0 auto; padding: 0 clamp(0.6rem, 4vw, 3.5rem) 1rem }
