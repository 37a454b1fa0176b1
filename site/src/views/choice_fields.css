fieldset { display: grid; gap: 0.375rem }
.dish.missing { color: var(--flag-text); text-decoration: underline wavy }

.size {
  display: grid;
  grid-template-columns: minmax(0, 1fr) 8.5rem;
  align-items: center;
  gap: 0.375rem;
  margin: 0.25rem 0 0 0.75rem;
  font-weight: normal;
}

.size:last-child { margin-bottom: 0.375rem }
.size span { overflow-wrap: anywhere }
.size select { width: 100%; min-width: 0 }
