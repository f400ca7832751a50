import ./chart { Chart, Level, Shapes }
import ./words
import ../drawing/paths
import ../rules/offer { Offer }
import ../state/desk
import ../state/shown

pub view CostChart() {
  live ceiling = paths.cost_ceiling(shown.forecast, shown.axis)
  live shape = paths.costs(shown.forecast, shown.stock, shown.axis)
  live chosen = shown.offer.outcome(shown.order)
  live terms = desk.product.terms
  live on_hand = desk.product.on_hand
  live is_limited = @terms.per_case > 1 or @terms.minimum > 1 or @on_hand > 0
  live placeable = paths.placeable(shown.offer, shown.axis)
  live measure = if @on_hand > 0 { "stock" } else { "order" }

  <Chart
    id="cost"
    class="cost-chart"
    class.limited={@is_limited}
    title="What each order would cost you"
  >
    view reading(stock) { {reading_at(shown.offer, stock)} }
    <Level height={0.0} label="$0"/>
    <Level height={100.0} label={words.round_money(@ceiling)}/>
    <Shapes label="The expected cost of each {@measure}, which is lowest at {shown.forecast.ideal}">
      <path class="wash" d={@shape.area}/>
      <path class="line" d={@shape.line}/>
      if @is_limited {
        <path class="placeable-line" d={@placeable.line}/>
        <path class="placeable-dots" d={@placeable.dots}/>
      }
    </Shapes>
    if shown.axis.has(@chosen.stock) {
      <div
        class="stock-dot"
        class.near-edge={shown.axis.center_of(@chosen.stock) > 90.0}
        class.near-start={shown.axis.center_of(@chosen.stock) < 10.0}
        class.near-top={@chosen.cost > @ceiling / 3 * 2}
        style.left="{shown.axis.center_of(@chosen.stock)}%"
        style.bottom="{100.0 * F64(@chosen.cost) / F64(@ceiling)}%"
      >
        if @on_hand > 0 {
          // It's too long to center, so it slides along itself to stay on the chart.
          <span style.translate="{-shown.axis.center_of(@chosen.stock)}%">
            "Order {shown.order.with_commas()}, with {@on_hand.with_commas()} on hand"
          </span>
        } else {
          <span>"Order {shown.order.with_commas()}"</span>
        }
      </div>
    }
  </Chart>
  if @is_limited {
    <p class="key">
      if @on_hand > 0 { "The scale counts what's on hand too. " }
      "The solid marks are the orders that you can place."
    </p>
  }
}

fn reading_at(offer: Offer, stock: Int) -> Text {
  (forecast, order) = (offer.forecast, stock - offer.on_hand)
  if order < 0 { return "You already have more than {stock.with_commas()}" }
  cost = forecast.outcome(stock).cost
  extra = cost - forecast.outcome(forecast.ideal).cost
  verdict = if stock == forecast.ideal {
    "the lowest"
  } else if extra == 0 {
    "tied for the lowest"
  } else {
    "{words.money(extra)} above the lowest"
  }

  reading = "Ordering {order.with_commas()}: {words.money(cost)} on average, {verdict}"
  if offer.terms.allows(order) { reading } else { "{reading}. You can't place this order." }
}
