import ./chart { Chart, Shapes }
import ../drawing/paths
import ../state/desk

pub view HumpChart() {
  live outline = paths.hump(desk.forecast.curve, desk.axis)

  <Chart id="hump" class="hump-chart" title="How likely each quantity is">
    <Shapes label="The hump of likelihood, which is tallest where the curve is steepest">
      <path class="outline" d={@outline}/>
    </Shapes>
  </Chart>
}
