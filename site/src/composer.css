.composer { display: grid; grid-template-columns: minmax(0, 1fr); gap: 0.6rem; max-width: none; margin-top: 1rem }
h3 { margin: 0; font: italic 400 1.35rem/1.2 var(--font-heading); color: var(--lamp) }
p { margin: 0; color: var(--dim); overflow-wrap: anywhere }
.refusal { color: #ffb39f; font-weight: 700 }
.draft, .message { min-height: 1.5rem }

.small-keys { display: flex; align-items: center; gap: 0.3rem }
.small-key {
  flex: 0 1 4.5rem;
  min-width: 0;
  height: 2.9rem;
  border-radius: 0.8rem;
  background: linear-gradient(var(--note), color-mix(in srgb, var(--note) 76%, #5a3320));
  color: #2a1a1c;
  font: 700 1.15rem/1 var(--font-heading);
  text-align: center;
  touch-action: manipulation;
}
.small-key:active { translate: 0 2px }

.naming { display: grid; grid-template-columns: minmax(0, 1fr) auto; align-items: end; gap: 0.5rem }
