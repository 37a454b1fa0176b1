.workspace { display: flex; flex-direction: column; height: 100dvh }
main { flex: 1; min-height: 0 }

.layers { position: relative }
.layers > div { position: absolute; inset: 0 }
.covered { visibility: hidden }
.switch { display: flex; width: auto; margin: 0.5rem }
.switch button { flex: 1; min-height: 2.5rem }

@media print {
  .workspace { display: none }
}
