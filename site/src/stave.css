/* The notes narrow as they must, so that sixteen fit across a phone. */
.stave { display: flex; gap: 2px; min-width: 0; margin: 0; padding: 0; list-style: none }

li {
  width: 1.9rem;
  min-width: 0;
  margin: 0;
  border-radius: 0.45rem;
  background: color-mix(in srgb, var(--note) 16%, var(--earth));
  color: var(--note);
  font: 700 0.9rem/1.5rem var(--font-heading);
  text-align: center;
  white-space: nowrap;
}

li[aria-current="true"] { flex-shrink: 0; background: var(--note); color: var(--earth); box-shadow: 0 0 0 2px var(--cream); text-decoration: underline }
