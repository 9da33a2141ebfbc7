.yours { --share: var(--lamp) }
.theirs { --share: var(--moonlight) }

p { margin: 0 }
.legend { display: flex; justify-content: flex-end; gap: 1rem; font-size: 0.85rem }
.legend span::before { content: "● "; color: var(--share) }

ol { display: grid; gap: 0.8rem; margin: 0; padding: 0; list-style: none }
li { display: grid; grid-template-columns: 5rem 1fr; align-items: center; margin: 0 }
b { font: 700 1.1rem var(--font-heading) }
small { grid-column: 2; color: var(--dim); overflow-wrap: anywhere }
.share { display: flex; height: 0.7rem; border-radius: 1rem; overflow: hidden }
.share div { background: var(--share) }
button { display: flex; margin: 1rem 0 0 auto; color: var(--dim) }
