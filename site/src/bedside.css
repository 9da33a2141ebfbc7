/* It has room for its longest words, so that the nests don't jump as they change. */
.bedside {
  display: flex;
  flex: none;
  flex-wrap: wrap;
  justify-content: center;
  align-items: center;
  align-content: center;
  gap: 0.4rem 1.5rem;
  min-height: 4.75rem;
  text-align: center;
}

p { max-width: 44rem; margin: 0; font: 1.25rem/1.3 var(--font-heading); text-wrap: balance; overflow-wrap: anywhere }
h2 { margin: 0; font: italic 400 1.9rem/1.2 var(--font-heading); color: var(--lamp) }
.goodnight p { font-size: 1.05rem }
.goodnight { animation: appear 1.5s }

@keyframes appear { from { opacity: 0 } }

@media (max-width: 700px), (max-height: 560px) {
  p, .goodnight p { font-size: 0.95rem }
  h2 { font-size: 1.25rem }
}

@media (max-height: 720px) { .bedside { min-height: 3.75rem } }
@media (max-width: 700px) { .bedside { min-height: 5.75rem; padding-inline: 0.6rem } }
@media (max-height: 560px) { .bedside { min-height: 2.9rem } }

@media (max-width: 700px) and (max-height: 560px), (max-height: 400px) {
  .bedside { gap: 0.2rem 0.6rem; padding-inline: 0 }
  p, .goodnight p { font-size: 0.875rem; line-height: 1.2 }
  h2 { font-size: 1.1rem }
  button { min-height: 2.1rem; padding-block: 0 }
}

@media (max-height: 560px) and (orientation: portrait) { .bedside { min-height: 4.4rem } }

/* A song's name makes the words longer, and there's no height to spare for a button below them. */
@media (orientation: landscape) {
  .bedside { flex-wrap: nowrap }
  button { flex: none }
}
