import ./money_field { MoneyField }
import ./seasons { Seasons }
import ./words
import ../rules/forecast { Forecast }
import ../rules/order { Cost, cost_of_one_more, max_cost_cents }
import ../state/desk

pub view OrderPanel() {
  live best = desk.forecast.outcome(desk.forecast.best)

  <section class="panel">
    <h2 data-step="3">"What does a wrong guess cost?"</h2>
    <div class="costs">
      <CostField
        label="Each leftover"
        hint="Its cost, less any salvage"
        cost={desk.product.costs.leftover}
        on.change={desk.change(it => it.costs.leftover = value)}
      />
      <CostField
        label="Each missed sale"
        hint="The profit you'd have made"
        cost={desk.product.costs.missed}
        on.change={desk.change(it => it.costs.missed = value)}
      />
    </div>
    <div class="verdict">
      <p class="order" role="status">"Order " <strong>{@best.order.with_commas()}</strong></p>
      <p class="reason">{reason(desk.forecast)}</p>
    </div>
    <dl class="outcome">
      <div><dt>"Chance of running short"</dt><dd>{words.percent(@best.runs_short)}</dd></div>
      <div><dt>"Leftovers, on average"</dt><dd>{words.items(@best.leftovers)}</dd></div>
      <div><dt>"Missed sales, on average"</dt><dd>{words.items(@best.missed)}</dd></div>
      <div><dt>"Expected cost of both"</dt><dd>{words.money(@best.cost)}</dd></div>
    </dl>
    <Seasons/>
  </section>
}

view CostField(label: Str, hint: Str, cost: Cost, on.change: Cost) {
  <MoneyField
    label={label}
    hint={hint}
    amount={cost}
    max_cents={max_cost_cents}
    on.change={on.change(value else panic("it can't be left blank"))}
  />
}

fn reason(forecast: Forecast) -> Text {
  needed =
    forecast.break_even() else return "With no costs, every order ties, and the smallest wins."
  if forecast.costs.missed == 0.00 {
    return "A missed sale costs you nothing, so there's no call to stock any."
  }

  if forecast.costs.leftover == 0.00 {
    return "Leftovers cost you nothing, so cover the most that people could want."
  }

  aim = "At these costs, your chance of having enough should reach {words.percent(needed)}."
  if cost_of_one_more(forecast.curve, forecast.costs, forecast.best) == 0 {
    "{aim} One more would cost just the same, and a tie goes to the smaller order."
  } else {
    "{aim} This is where your curve gets there."
  }
}
