.profile { display: grid; grid-template-columns: repeat(auto-fit, minmax(min(15rem, 100%), 1fr)); gap: 1rem 2rem }
.about { display: grid; align-content: start; gap: 0.75rem }
.likeness { width: min(11rem, 22dvh); margin: 0 auto }
p { margin: 0; font: 1.1rem/1.35 var(--font-heading) }
.habits { color: var(--dim) }
.lessons { margin: 0.25rem 0 0.6rem; padding: 0; list-style: none; text-align: center }
.lessons li { margin: 0 }
.legend { font: 0.8rem/1.35 var(--font-sans); color: var(--dim); text-align: center }
