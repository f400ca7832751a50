import ./chart { Chart, Level, Shapes }
import ./handles { Handles }
import ../drawing/paths
import ../rules/sketch { Guess }
import ../state/desk

pub view CurveChart() {
  live line = paths.cumulative(desk.forecast.curve, desk.sketch, desk.axis)

  <Chart id="curve" class="curve-chart" title="The chance that people want this many or fewer">
    for guess in Guess.all {
      <Level height={F64(guess.percent)} label="{guess.percent}%"/>
    }
    <Shapes label="Your cumulative curve">
      <path class="wash" d={paths.area_under(@line)}/>
      <path class="line" d={@line}/>
    </Shapes>
    <Handles line={@line}/>
  </Chart>
}
