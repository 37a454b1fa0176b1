.workspace { display: flex; flex-direction: column; height: 100dvh }
main { flex: 1; min-height: 0 }

@media print {
  .workspace { display: none }
}
