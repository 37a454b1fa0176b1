fieldset { display: grid; gap: 0.375rem }
fieldset > button { justify-self: start }
.price { display: grid; grid-template-columns: 3fr 2fr auto; align-items: center; gap: 0.375rem }
.price :global(input) { width: 100%; min-width: 0 }
