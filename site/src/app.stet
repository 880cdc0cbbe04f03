import ./views/workbench { Workbench }

view Page() {
  <div class="app">
    <header>
      <h1>"Fact Checker’s " <span>"Markup"</span></h1>
    </header>
    <main><Workbench/></main>
  </div>
}
