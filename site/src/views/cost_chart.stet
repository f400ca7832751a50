import ./chart { Chart, Level, Shapes }
import ./words
import ../drawing/paths
import ../rules/forecast { Forecast }
import ../state/desk

pub view CostChart() {
  live ceiling = paths.cost_ceiling(desk.forecast, desk.axis)
  live shape = paths.costs(desk.forecast, desk.order, desk.axis)
  live chosen = desk.forecast.outcome(desk.order)
  live terms = desk.product.terms
  live is_limited = @terms.per_case > 1 or @terms.minimum > 1
  live placeable = paths.placeable(desk.forecast, @terms, desk.axis)

  <Chart
    id="cost"
    class="cost-chart"
    class.limited={@is_limited}
    title="What each order would cost you"
  >
    view reading(order) {
      {comparison(desk.forecast, order)}
      if not @terms.allows(order) { ". You can't place this order." }
    }
    <Level height={0.0} label="$0"/>
    <Level height={100.0} label={words.round_money(@ceiling)}/>
    <Shapes label="The expected cost of each order, which is lowest at {desk.forecast.best}">
      <path class="wash" d={@shape.area}/>
      <path class="line" d={@shape.line}/>
      if @is_limited {
        <path class="placeable-line" d={@placeable.line}/>
        <path class="placeable-dots" d={@placeable.dots}/>
      }
    </Shapes>
    if desk.axis.has(@chosen.stock) {
      <div
        class="lowest"
        class.near-edge={desk.axis.center_of(@chosen.stock) > 90.0}
        class.near-start={desk.axis.center_of(@chosen.stock) < 10.0}
        class.near-top={@chosen.cost > @ceiling / 3 * 2}
        style.left="{desk.axis.center_of(@chosen.stock)}%"
        style.bottom="{100.0 * F64(@chosen.cost) / F64(@ceiling)}%"
      >
        <span>"Order {@chosen.stock.with_commas()}"</span>
      </div>
    }
  </Chart>
  if @is_limited {
    <p class="key">"The solid marks are the orders that you can place."</p>
  }
}

fn comparison(forecast: Forecast, order: Int) -> Text {
  cost = forecast.outcome(order).cost
  extra = cost - forecast.outcome(forecast.best).cost
  verdict = if order == forecast.best {
    "the lowest"
  } else if extra == 0 {
    "tied for the lowest"
  } else {
    "{words.money(extra)} above the lowest"
  }

  "Ordering {order.with_commas()}: {words.money(cost)} on average, {verdict}"
}
