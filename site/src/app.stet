import ./views/outline { Outline }

view Page() {
  <div class="app">
    <header class="masthead">
      <h1><img src="/icon.svg" alt=""/>"Up the Line"</h1>
    </header>
    <main><Outline/></main>
  </div>
}
