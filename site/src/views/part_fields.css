fieldset { display: grid; gap: 0.375rem }
.dish.missing { color: var(--flag-text); text-decoration: underline wavy }

.size {
  display: flex;
  align-items: center;
  gap: 0.375rem;
  margin: 0.25rem 0 0 0.75rem;
  font-weight: normal;
}

.size:last-child { margin-bottom: 0.375rem }
.size span { flex: 1; overflow-wrap: anywhere }
.size select { flex: none; width: 8.5rem }
