fieldset { display: grid; gap: 0.375rem }
.more { display: flex; flex-wrap: wrap; gap: 0.25rem }
.price { display: grid; grid-template-columns: 3fr 2fr auto; align-items: center; gap: 0.375rem }
.price :global(input) { width: 100%; min-width: 0 }
