/* It has room for its longest words, so that the nests don't jump as they change. */
.bedside {
  display: flex;
  flex: none;
  flex-wrap: wrap;
  justify-content: center;
  align-items: center;
  align-content: center;
  gap: 0.4rem 1.5rem;
  min-height: 4.75rem;
  text-align: center;
}

p { max-width: 44rem; margin: 0; font: 1.25rem/1.3 var(--font-heading); text-wrap: balance; overflow-wrap: anywhere }
h2 { margin: 0; font: italic 400 1.9rem/1.2 var(--font-heading); color: var(--lamp) }
.goodnight p { font-size: 1.05rem }
.goodnight { animation: appear 1.5s }

@keyframes appear { from { opacity: 0 } }
