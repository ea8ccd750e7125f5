.ledger { max-width: 48rem; margin: 0 auto; padding: 1.2rem 1rem; border: 0; font: 1rem/1.4 var(--font-sans) }
