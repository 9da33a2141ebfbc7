p { margin: 0 0 0.4rem; color: var(--dim); overflow-wrap: anywhere }
.songs { margin: 0; padding: 0; list-style: none }

li {
  display: grid;
  grid-template-columns: minmax(0, 1fr) auto;
  align-items: center;
  gap: 0.35rem 0.5rem;
  margin: 0;
  padding: 0.6rem 0;
  border-bottom: 1px solid #6b493080;
}

.name { font: 700 1.1rem/1.2 var(--font-heading); overflow-wrap: anywhere }
.notes { grid-area: 2 / 1 / auto / -1 }
.humming { grid-area: 3 / 1 / auto / -1; margin: 0; color: var(--moonlight); font: italic 1rem/1.25 var(--font-heading) }
.buttons { display: flex; gap: 0.25rem }
.title { display: flex; flex-wrap: wrap; align-items: baseline; gap: 0 0.7rem }
label { display: flex; align-items: center; gap: 0.5rem; min-width: 0; color: inherit; opacity: 1 }
.progress { color: var(--dim) }
.taught { color: var(--moonlight) }
input { margin: 0 }
