// The supplier's terms stay folded away until she wants them, with a line that says what they are.
import ./items_field { ItemsField }
import ./money_field { MoneyField }
import ./words
import ../rules/costs { max_cost_cents }
import ../rules/terms { Terms }
import ../state/desk

// It stays open as she goes from one product to the next.
var is_open = false

pub view TermsFields() {
  <details open={@is_open}>
    <summary on.click.prevent={@is_open = not @is_open}>
      <span>"Supplier's terms " <span class="muted">{summary(desk.product.terms)}</span></span>
    </summary>
    <div class="terms">
      <MoneyField
        label="Price each"
        blank="None"
        amount={desk.product.terms.price}
        max_cents={max_cost_cents}
        on.change={desk.change(it => it.terms.price = value)}
      />
      <ItemsField
        label="Items per case"
        items={desk.product.terms.per_case}
        fewest={1}
        on.change={desk.change(it => it.terms.per_case = value)}
      />
      <ItemsField
        label="Minimum order"
        items={desk.product.terms.minimum}
        fewest={0}
        on.change={desk.change(it => it.terms.minimum = value)}
      />
    </div>
  </details>
}

fn summary(terms: Terms) -> Text {
  var parts = List<Text>()
  if terms.price is some(price) { parts.push("{words.dollars(price.units)} each") }
  if terms.per_case > 1 { parts.push("cases of {terms.per_case.with_commas()}") }
  if terms.minimum > 0 { parts.push("at least {terms.minimum.with_commas()}") }
  parts.join(", ")
}
