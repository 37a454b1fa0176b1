form { display: grid; gap: 0.875rem; padding: 0.375rem 0.625rem 0.875rem 0 }
textarea { min-height: 3.5rem }
footer { gap: 0.25rem; margin: 0 }

.marks { display: flex; flex-wrap: wrap; gap: 0.375rem }
.marks button { border-radius: 2rem; font-weight: normal }

.marks [aria-pressed="true"] {
  border-color: transparent;
  background: var(--primary);
  color: var(--primary-foreground);
}

.marks [aria-pressed="true"] .code { color: inherit }
