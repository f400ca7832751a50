import locale
import ./items_field { ItemsField }
import ./money_field { MoneyField }
import ./seasons { Seasons }
import ./terms_fields { TermsFields }
import ./words
import ../rules/costs { Cost, cost_of_one_more, max_cost_cents }
import ../rules/forecast { Forecast }
import ../rules/offer { Offer }
import ../state/desk
import ../state/shown

pub view OrderPanel() {
  live chosen = shown.offer.outcome(shown.order)

  <section class="panel">
    <h2 data-step="3">"What does a wrong guess cost?"</h2>
    <div class="costs">
      <CostField
        label="Each leftover"
        hint="Its cost, less any salvage"
        cost={desk.product.costs.leftover}
        on.change={desk.change(it => it.costs.leftover = value)}
      />
      <CostField
        label="Each missed sale"
        hint="The profit you'd have made"
        cost={desk.product.costs.missed}
        on.change={desk.change(it => it.costs.missed = value)}
      />
    </div>
    <div class="on-hand">
      <ItemsField
        label="On hand"
        items={desk.product.on_hand}
        fewest={0}
        on.change={desk.change(it => it.on_hand = value)}
      />
      <small>"What you already have"</small>
    </div>
    <TermsFields/>
    <div class="verdict">
      <p class="order" role="status">"Order " <strong>{shown.order.with_commas()}</strong></p>
      <p class="reason">{reason(shown.offer, shown.order)}</p>
    </div>
    <dl class="outcome">
      <div><dt>"Chance of running short"</dt><dd>{words.percent(@chosen.runs_short)}</dd></div>
      <div><dt>"Leftovers, on average"</dt><dd>{words.items(@chosen.leftovers)}</dd></div>
      <div><dt>"Missed sales, on average"</dt><dd>{words.items(@chosen.missed)}</dd></div>
      <div><dt>"Expected cost of both"</dt><dd>{words.money(@chosen.cost)}</dd></div>
    </dl>
    <Seasons/>
  </section>
}

view CostField(label: Str, hint: Str, cost: Cost, on.change: Cost) {
  <MoneyField
    label={label}
    hint={hint}
    amount={cost}
    max_cents={max_cost_cents}
    on.change={on.change(value else panic("it can't be left blank"))}
  />
}

fn reason(offer: Offer, order: Int) -> Text {
  (forecast, terms) = (offer.forecast, offer.terms)
  (ideal, had) = (forecast.ideal.with_commas(), offer.on_hand.with_commas())
  extra = words.money(offer.outcome(order).cost - forecast.outcome(forecast.ideal).cost)
  if offer.on_hand > forecast.ideal {
    return "The ideal stock is {ideal}, but you already have {had}."
      + " Your expected cost is {extra} more than the ideal's."
  }

  shelves = "The ideal stock is {ideal}, and you have {had}."
  if order == offer.shortfall() {
    if offer.on_hand == 0 { return reason_for_ideal(forecast, "This") }
    return "{shelves} {reason_for_ideal(forecast, "The ideal")}"
  }

  obstacles = offer.obstacles(order).map(obstacle => match obstacle {
    :cases => "it comes in cases of {terms.per_case.with_commas()}"
    :minimum => "the minimum order is {terms.minimum.with_commas()}"
    :budget => "your budget doesn't cover everything"
  })

  aim = if offer.on_hand == 0 {
    "The ideal is {ideal}"
  } else {
    "{shelves} That calls for {offer.shortfall().with_commas()} more"
  }

  "{aim}, but {locale.list(obstacles)}. This order's expected cost is {extra} more."
}

// `subject` is what to call the ideal, at the start of a sentence.
fn reason_for_ideal(forecast: Forecast, subject: Str) -> Text {
  needed =
    forecast.break_even() else return "With no costs, every order ties, and the smallest wins."
  if forecast.costs.missed == 0.00 {
    return "A missed sale costs you nothing, so there's no call to stock any."
  }

  if forecast.costs.leftover == 0.00 {
    return "Leftovers cost you nothing, so cover the most that people could want."
  }

  aim = "At these costs, your chance of having enough should reach {words.percent(needed)}."
  if cost_of_one_more(forecast.curve, forecast.costs, forecast.ideal) == 0 {
    "{aim} One more would cost just the same, and a tie goes to the smaller order."
  } else {
    "{aim} {subject} is where your curve gets there."
  }
}
