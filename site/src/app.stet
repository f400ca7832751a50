import site
import ./views/sketch_panel { SketchPanel }

const config = site.Config { base: "./" }

view Page() {
  <main class="page">
    <header>
      <h1>"Sketch Your Uncertainty"</h1>
      <p>"No sales history? Draw what you think is likely, and see how many to order."</p>
    </header>
    <SketchPanel/>
  </main>
}
