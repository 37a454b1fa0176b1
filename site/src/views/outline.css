.stack { outline: none }

.course {
  border: 1px solid var(--border);
  border-radius: var(--radius);
  background: var(--card);
}

.course :global(ul:has(> .sortable-row)) { gap: 0 }

.course :global(.sortable-row) {
  align-items: start;
  gap: 0;
  padding: 0 0.375rem 0 0.125rem;
  border-width: 1px 0 0;
  border-radius: 0;
}

.course :global(.sortable-handle) { align-self: start; margin-top: 0.5rem }

footer { display: flex; padding: 0.25rem; border-top: 1px solid var(--border) }
footer button { color: var(--muted-foreground) }
