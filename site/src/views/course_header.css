header { display: flex; align-items: center; gap: 0.375rem; padding: 0.375rem }

input {
  flex: 1;
  min-width: 0;
  padding-inline: 0.5rem;
  background: none;
  color: var(--primary-text);
  font: bold 1.1875rem var(--menu-serif);
}

input:not(:hover, :focus) { border-color: transparent; box-shadow: none }
input::placeholder { font-style: italic; font-weight: normal }
