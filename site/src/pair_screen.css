/* On a phone the two columns become one, in the order that the cards are needed. */
.desk, .main, .side { display: grid; grid-template-columns: minmax(0, 1fr); gap: 1rem; align-items: start }
@media (min-width: 64rem) {
  .desk { grid-template-columns: minmax(0, 1fr) 21.5rem }
  .side { position: sticky; top: 4.5rem }
}
@media (max-width: 63.99rem) {
  .main, .side { display: contents }
  .desk :global(.sign-off) { order: 1 }
  .desk :global(.feedback) { order: 2 }
}

blockquote.prose { max-width: 90ch; margin-block: -0.25rem 1.25rem; border-inline-start: 3px solid var(--bronze); color: inherit }
