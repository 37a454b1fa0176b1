.flag, .count { background: var(--flag-fill); color: var(--flag-text) }

.flag {
  display: flex;
  align-items: center;
  gap: 0.5rem;
  margin: 0 0.625rem 0.5rem 0;
  padding: 0.3125rem 0.5rem;
  border-radius: var(--radius);
  font-size: 0.8125rem;
}

.flag span { flex: 1; overflow-wrap: anywhere }
.finding { display: grid; gap: 0; justify-content: start; width: 100%; padding: 0.25rem; text-align: start }
.finding:hover strong { color: var(--primary-text) }
.count { margin-block: 0.1875rem }
