header {
  display: flex;
  align-items: center;
  gap: 0.375rem;
  padding: 0.5rem 1rem;
  border-bottom: 1px solid var(--border);
}

h1 {
  display: flex;
  align-items: center;
  gap: 0.5rem;
  margin: 0 auto 0 0;
  color: var(--primary-text);
  font: bold 1.375rem var(--menu-serif);
  white-space: nowrap;
}

@media (max-width: 820px) {
  header { gap: 0.125rem; padding-inline: 0.75rem }
  h1 { min-width: 0 }
  h1 span { overflow: hidden; text-overflow: ellipsis }
}

@media (max-width: 540px) {
  h1 span { width: 0 }
}
