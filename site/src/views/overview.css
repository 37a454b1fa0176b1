.overview {
  display: flex;
  flex-wrap: wrap;
  place-content: safe center center;
  align-items: end;
  gap: 1rem 1.5rem;
  height: 100%;
  padding: 1.25rem;
  overflow-y: auto;
}

/* All three are drawn to one scale, at which two rows of ordinary sheets fit. */
button {
  display: block;
  width: calc(var(--points) * min(0.052cqh, 0.1cqw));
  font-size: 0.8125rem;
  text-align: center;
}

button div { margin-bottom: 0.5rem; pointer-events: none }
button:hover { color: var(--primary-text) }
