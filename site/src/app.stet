import ./views/write { WriteStep }

view Page() {
  <div class="studio">
    <header class="masthead"><h1>"Stroke Critique"</h1></header>
    <main class="step"><WriteStep/></main>
  </div>
}
