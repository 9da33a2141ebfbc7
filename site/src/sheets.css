.leaflet { width: min(42rem, 100vw - 1.5rem); max-width: none; border: 1px solid #6b4930; background: #2c1d1b; color: var(--cream) }
.heading { display: flex; margin-bottom: 0.5rem; justify-content: space-between; align-items: center }
h2 { margin: 0; font: italic 400 1.9rem/1.2 var(--font-heading); color: var(--lamp) }
.help { display: grid; gap: 0.7rem; margin: 0; padding: 0; list-style: none; font: 1.1rem/1.35 var(--font-heading) }
.help li { margin: 0 }
b { color: var(--lamp) }
.aside { margin: 0.9rem 0 0; color: var(--dim) }
