// Every product's order in one table, to copy into a note to her supplier.
import fields
import icons { Icon }
import locale
import extra/data_table
import widgets/toasts
import ./money_field { MoneyField }
import ./words
import ../rules/forecast { Outcome }
import ../rules/offer { Offer }
import ../rules/plan { max_budget_cents, uncut_outlay }
import ../rules/shop { Product }
import ../state/desk
import ../state/shown

// There are no `cases` of single items, and no `outlay` without a price. That's in cents.
data Line {
  id: Int,
  name: Text,
  on_hand: Int,
  order: Int,
  outcome: Outcome,
  per_case: Int,
  cases: Int?,
  outlay: Int?,
}

Line is fields.Fields

fn line_for(product: Product, offer: Offer, order: Int) -> Line {
  terms = offer.terms
  Line {
    id: product.id,
    name: product.title(),
    on_hand: offer.on_hand,
    order,
    outcome: offer.outcome(order),
    per_case: terms.per_case,
    cases: if terms.per_case > 1 { order / terms.per_case } else { none },
    outlay: terms.price.map(_ => terms.outlay(order)),
  }
}

fn Line.copied(self) -> Text {
  order = "{@name}: {@order}"
  match @cases {
    none | some(0) => order
    some(1) => "{order} (1 case of {@per_case})"
    some(cases) => "{order} ({cases} cases of {@per_case})"
  }
}

pub view OrderSheet() {
  live lines = List.filled_by(desk.products.size, i => {
    line_for(desk.products[i], shown.offers[i], shown.plan.orders[i])
  })

  // A shop that has nothing on hand, or no use for cases or prices, doesn't see their columns.
  live has_any_on_hand = @lines.any(line => line.on_hand > 0)
  live has_cases = @lines.any(line => line.cases is not none)
  live has_prices = @lines.any(line => line.outlay is not none)
  live columns = [
    data_table.column("name", "Product"),
    data_table.column("on_hand", "On hand", hidden: not @has_any_on_hand),
    data_table.column("order", "Order"),
    data_table.column("cases", "Cases", hidden: not @has_cases),
    data_table.column("outlay", "Outlay", hidden: not @has_prices),
    data_table.column("outcome.runs_short", "Risk of shortage"),
    data_table.column("outcome.leftovers", "Average leftovers"),
    data_table.column("outcome.cost", "Expected cost"),
  ]
  live table = data_table.table(@lines, line => "{line.id}", @columns)

  action copy_orders() {
    skip if running

    text = @table.matching_rows().map(line => line.copied()).join("\n")
    if await Clipboard.write(text) {
      toasts.show("Copied your orders.", kind: :success)
    } else {
      toasts.show("This browser wouldn't copy them.", kind: :error)
    }
  }

  <section class="panel">
    <header>
      <h2>"Your order sheet"</h2>
      <button on.click={copy_orders()}><Icon name={icons.clipboard_list}/>"Copy the orders"</button>
    </header>
    <data_table.Table table={@table} label="Order sheet">
      view cell(line, field) {
        match field {
          "on_hand" => "{line.on_hand.with_commas()}"
          "order" => <b>{line.order.with_commas()}</b>
          "cases" => if line.cases is some(cases) {
            "{cases.with_noun("case")} of {line.per_case.with_commas()}"
          }
          "outlay" => if line.outlay is some(cents) { "{words.dollars(cents)}" } else { "No price" }
          "outcome.runs_short" => "{words.percent(line.outcome.runs_short)}"
          "outcome.leftovers" => "{words.items(line.outcome.leftovers)}"
          "outcome.cost" => "{words.money(line.outcome.cost)}"
          else => "{line.name}"
        }
      }
    </data_table.Table>
    if @table.page_count > 1 { <data_table.Footer table={@table}/> }
    <Totals lines={@lines}/>
  </section>
}

view Totals(lines: [Line]) {
  live outlay = lines.sum(line => line.outlay else 0)
  live cost = lines.sum(line => words.in_cents(line.outcome.cost))
  live unpriced = lines.filter(line => line.outlay is none).map(line => line.name)
  live counts_outlay = desk.budget is not none or @unpriced.size < lines.size
  live uncut = uncut_outlay(shown.offers)

  <div class="foot">
    <MoneyField
      class="budget"
      label="Budget"
      blank="None"
      amount={desk.budget}
      max_cents={max_budget_cents}
      on.change={desk.set_budget(value)}
    />
    <dl class="totals">
      if desk.budget is some(budget) {
        <div><dt>"Left to spend"</dt><dd>{words.dollars(budget.units - @outlay)}</dd></div>
      }
      if @counts_outlay {
        <div><dt>"Total outlay"</dt><dd>{words.dollars(@outlay)}</dd></div>
      }
      <div><dt>"Total expected cost"</dt><dd>{words.dollars(@cost)}</dd></div>
    </dl>
  </div>
  if desk.budget is some(budget) and @uncut > budget.units {
    <p class="cut">
      "The uncut orders would need {words.dollars(@uncut)}. "
      "The cut adds {words.money(shown.plan.cost_of_cut(shown.offers))} of expected cost."
    </p>
  }
  if not shown.plan.is_best {
    <p class="unsettled alert warning">
      "These orders fit your budget, but may not be the best. There were too many to try quickly."
    </p>
  }
  if @counts_outlay and not @unpriced.is_empty() {
    <p class="left-out muted">"Left out, with no price: {locale.list(@unpriced)}."</p>
  }
}
