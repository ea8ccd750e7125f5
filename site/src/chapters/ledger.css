.ledger { max-width: 48rem; margin: 0 auto; padding: 1.2rem 1rem; border: 0; font: 1rem/1.4 var(--font-sans) }

/* The table's box would cut off the top of a mark that was drawn outside a heading. */
.ledger :global(th button:focus-visible) { outline-offset: -2px }

/* In a narrow window the columns close up, and a heading stands over its unit and its arrow. The
   table's own cards would fit too, but they leave a screen reader with no headings. */
@media (max-width: 44rem) {
  .ledger :global(:is(th, td)) { padding-inline: 4px; white-space: normal }
  .ledger :global(td) { font-size: .875rem }
  .ledger :global(th) { vertical-align: bottom }
  .ledger :global(th button) { flex-direction: column; align-items: start; gap: 0; width: min-content; height: auto; margin-inline: -4px; padding: 4px; text-align: inherit; white-space: inherit }
  .ledger :global(th.numeric button) { align-items: end }
}
