import ./chart { Chart, Level, Shapes }
import ./handles { Handles }
import ./words
import ../drawing/paths
import ../rules/curve { certain }
import ../rules/sketch { Guess }
import ../state/shown

pub view CurveChart() {
  live shape = paths.cumulative(shown.forecast.curve, shown.sketch, shown.axis)

  <Chart id="curve" class="curve-chart" title="The chance that people want this many or fewer">
    view reading(quantity) {
      "{quantity.with_commas()} or fewer: {words.percent(shown.forecast.curve.at_most(quantity))}"
    }
    for guess in Guess.all {
      <Level height={F64(guess.percent)} label="{guess.percent}%"/>
    }
    if shown.forecast.break_even() is some(needed) and 0 < needed < certain {
      <div
        class="needed"
        class.low={needed < certain / 2}
        class.room-on-right={shown.axis.center_of(shown.forecast.ideal) < 50.0}
        style.bottom="{paths.height_of(needed)}%"
      >
        <span>"Your costs call for {words.percent(needed)}"</span>
      </div>
    }
    <Shapes label="Your cumulative curve">
      <path class="wash" d={@shape.area}/>
      <path class="line" d={@shape.line}/>
    </Shapes>
    <Handles line={@shape.line}/>
  </Chart>
}
