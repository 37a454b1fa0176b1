.editor { display: flex; flex-direction: column; height: 100% }
.panel { position: relative; flex: 1; overflow-y: auto; margin: 0; padding: 1rem }
.sections { flex: none; padding-inline: 1rem }
