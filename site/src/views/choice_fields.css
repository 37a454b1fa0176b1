fieldset { display: grid; gap: 0.375rem }
.dish.missing { color: var(--flag-text); text-decoration: underline wavy }
