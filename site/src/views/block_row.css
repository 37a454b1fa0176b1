.block { flex: 1; min-width: 0; scroll-margin: 1rem }
.line { display: flex; align-items: center; gap: 0.375rem; min-height: 3rem }

.summary {
  display: grid;
  flex: 1;
  align-self: stretch;
  place-content: center stretch;
  gap: 0;
  min-width: 0;
  text-align: start;
}

.title {
  overflow: hidden;
  font-weight: 600;
  text-overflow: ellipsis;
  white-space: nowrap;
}

small {
  display: flex;
  flex-wrap: wrap;
  align-items: center;
  gap: 0 0.3125rem;
  color: var(--muted-foreground);
  font-size: 0.75rem;
}

.kind { font-size: 0.6875rem; letter-spacing: 0.05em; text-transform: uppercase }
.differs { flex-basis: 100%; color: var(--primary-text); font-style: italic }
.summary:has(.differs) { padding-block: 0.375rem }
.summary:hover .title, [aria-expanded="true"] .title { color: var(--primary-text) }
