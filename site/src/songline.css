.songline { display: flex; flex-wrap: wrap; justify-content: center; align-items: center; gap: 0.1rem 0.7rem; margin-bottom: 0.9rem }
b { min-width: 0; font: italic 400 1.15rem/1.2 var(--font-heading); color: var(--lamp); overflow-wrap: anywhere }
