import ./chart { Chart, Shapes }
import ./words
import ../drawing/paths
import ../rules/correction { Choice }
import ../state/betting
import ../state/shown

pub view HumpChart() {
  live outline = paths.hump(shown.forecast.curve, shown.axis)

  <Chart id="hump" class="hump-chart" title="How likely each quantity is">
    view reading(quantity) {
      is_possible = shown.sketch.fewest() <= quantity <= shown.sketch.most()
      odds = words.odds(shown.forecast.curve.exactly(quantity), is_possible)
      "Exactly {quantity.with_commas()}: {odds}"
    }
    <Shapes label="The hump of likelihood, which is tallest where the curve is steepest">
      if betting.current is some(bet) {
        for choice in Choice.all {
          for i, range in choice.side_of(bet).ranges(shown.axis.from, shown.axis.to) key i {
            <Shading outline={@outline} from={range.0} to={range.1} choice={choice}/>
          }
        }
      }
      <path class="outline" d={@outline}/>
    </Shapes>
  </Chart>
}

// Colors the part of the hump that wins a ticket. The inner <svg> is a window onto just that part.
view Shading(outline: Str, from: Int, to: Int, choice: Choice) {
  live left = shown.axis.left_of(from)
  live width = shown.axis.right_of(to) - @left

  <svg
    class="shading {choice.name}"
    x={@left}
    width={@width}
    height="100"
    viewBox="{@left} 0 {@width} 100"
  >
    <path d={outline}/>
  </svg>
}
