import ./views/preview { Preview }

view Page() {
  <div class="app">
    <main><Preview/></main>
  </div>
}
