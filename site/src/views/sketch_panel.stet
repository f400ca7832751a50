import ./cost_chart { CostChart }
import ./curve_chart { CurveChart }
import ./hump_chart { HumpChart }
import ./point_fields { AddedPoints, GuessFields }
import ./product_bar { ProductName }

pub view SketchPanel() {
  <section class="panel">
    <header><h2 data-step="1">"How many will people want?"</h2><ProductName/></header>
    <GuessFields/>
    <CurveChart/>
    <HumpChart/>
    <AddedPoints/>
    <CostChart/>
  </section>
}
