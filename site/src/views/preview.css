.preview {
  display: flex;
  flex-direction: column;
  min-width: 0;
  height: 100%;
  background: var(--table);
}

header {
  display: flex;
  flex-wrap: wrap;
  align-items: center;
  gap: 0 1rem;
  padding: 0 1rem;
  border-bottom: 1px solid var(--border);
  background: var(--background);
}

.summary { margin: 0.5rem 0 0.5rem auto; font-size: 0.8125rem }
.pager { display: flex; align-items: center; gap: 0.25rem; font-size: 0.8125rem }
.table-top { flex: 1; min-height: 0; margin: 0; padding: 0; container-type: size }
.mat { position: relative; width: 100cqw; height: 100cqh; padding: min(1.5rem, 3cqw) }
.dot { width: 0.5rem; height: 0.5rem; border-radius: 50%; background: #e08a00 }

.nothing {
  position: absolute;
  inset: 45% 0 auto;
  width: 15rem;
  margin: auto;
  color: #5b534c;
  text-align: center;
}
