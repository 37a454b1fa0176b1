.markup { display: grid; grid-column: span 2; grid-template-columns: 1fr 1fr; gap: 0.375rem 1rem }
label, input { min-width: 0; margin: 0 }
#markup-note { display: grid; grid-column: span 2; gap: 0.375rem }
.alert { margin: 0 }
