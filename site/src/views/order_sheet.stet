// Every product's order in one table, to copy into a note to her supplier.
import fields
import icons { Icon }
import extra/data_table
import widgets/toasts
import ./words
import ../rules/forecast { Outcome }
import ../rules/offer { Offer }
import ../rules/shop { Product }
import ../state/desk

data Line { id: Int, name: Text, outcome: Outcome }
Line is fields.Fields

fn line_for(product: Product, offer: Offer) -> Line {
  Line { id: product.id, name: product.title(), outcome: offer.forecast.outcome(offer.uncut) }
}

pub view OrderSheet() {
  live lines = List.filled_by(desk.products.size, i => line_for(desk.products[i], desk.offers[i]))
  live columns = [
    data_table.column("name", "Product"),
    data_table.column("outcome.order", "Order"),
    data_table.column("outcome.runs_short", "Risk of shortage"),
    data_table.column("outcome.leftovers", "Average leftovers"),
    data_table.column("outcome.cost", "Expected cost"),
  ]
  live table = data_table.table(@lines, line => "{line.id}", @columns)

  action copy_orders() {
    skip if running

    text = @table.matching_rows().map(line => "{line.name}: {line.outcome.order}").join("\n")
    if await Clipboard.write(text) {
      toasts.show("Copied your orders.", kind: :success)
    } else {
      toasts.show("This browser wouldn't copy them.", kind: :error)
    }
  }

  <section class="panel">
    <header>
      <h2>"Your order sheet"</h2>
      <button on.click={copy_orders()}><Icon name={icons.clipboard_list}/>"Copy the orders"</button>
    </header>
    <data_table.Table table={@table} label="Order sheet">
      view cell(line, field) {
        match field {
          "outcome.order" => <b>{line.outcome.order.with_commas()}</b>
          "outcome.runs_short" => "{words.percent(line.outcome.runs_short)}"
          "outcome.leftovers" => "{words.items(line.outcome.leftovers)}"
          "outcome.cost" => "{words.money(line.outcome.cost)}"
          else => "{line.name}"
        }
      }
    </data_table.Table>
    if @table.page_count > 1 { <data_table.Footer table={@table}/> }
  </section>
}
