.editions { display: grid; grid-template-columns: repeat(3, minmax(0, 1fr)); gap: 0.375rem; margin-bottom: 0.375rem }
.edition { display: grid; align-content: space-between; gap: 0.25rem }
.head { display: flex; align-items: start; gap: 0.25rem }
input { width: 100%; min-width: 0 }

p { display: grid; min-width: 0; margin: 0; color: var(--muted-foreground); font-size: 0.75rem; line-height: 1.25 }
.outcome { overflow-wrap: anywhere }
.markup { white-space: nowrap }
.amount { color: var(--foreground); font-size: 0.8125rem }
.amount:has(+ strong), strong { color: var(--primary-text); font-weight: 700 }
