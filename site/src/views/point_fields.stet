// The sketch's points as numbers, for reading them exactly or typing them in.
import browser
import icons { Icon }
import widgets/toasts
import ./entries
import ../rules/sketch { Guess, Percent, Point, max_quantity }
import ../rules/typed_percent { Refusal }
import ../state/point_edits
import ../state/shown

table hint(guess: Guess) -> Str {
  :fewest => "Surely no fewer"
  :low    => "1 in 10 it's this or fewer"
  :middle => "As likely over as not"
  :high   => "1 in 10 it's more"
  :most   => "Surely no more"
}

pub view GuessFields() {
  <div class="guesses">
    for point in shown.sketch.points key point.percent {
      guess = point.guess() else continue
      <label>
        {guess.label}
        <input
          class="quantity"
          inputmode="numeric"
          aria-label={guess.label}
          value="{point.quantity()}"
          on.focus={select_quantity()}
          on.change={enter_quantity(point, guess.label, value)}
        />
        <small>{hint(guess)}</small>
      </label>
    }
  </div>
}

fn enter_quantity(point: Point, label: Str, typed: Str) {
  point_edits.set_quantity(point, entries.whole_number(label, typed, 0, max_quantity) else return)
}

// The field that she has just left may have changed this one. Redrawing it loses the selection that
// Tab made, and what she typed next would go on its end.
action select_quantity() {
  restart if running

  await next_draw()
  field = document.query_selector(".quantity:focus")?.as<HTMLInputElement>() else return
  field.select()
}

pub view AddedPoints() {
  live added = shown.sketch.points.filter(point => point.guess() is none)

  // Points have no ids, so each place in the list has a key, with enough for every percent. A point
  // that's typed past others takes its key along. So the focus stays with it, and a press that has
  // begun can't end on another point.
  var row_keys = List.filled_by(100, row => row)

  fn enter_percent(row: Size, point: Point, percent: Percent) {
    point_edits.set_percent(point, percent) catch refusal {
      toasts.show(reason(refusal, percent))
      return
    }

    new_row =
      @added.find_where(it => it.percent == percent) else panic("it has just been put there")
    moved = @row_keys.remove(row)
    @row_keys.insert(new_row, moved)
  }

  <div class="added-points" tabindex="-1">
    <button
      class="small"
      disabled={shown.sketch.roomiest_percent() is none}
      on.click={point_edits.add_point()}
    >
      <Icon name={icons.plus}/>"Add a point"
    </button>
    if @added.is_empty() {
      <span class="muted">"Or press the curve anywhere, and pull it into shape."</span>
    }
    for i, point in @added key @row_keys[i] {
      <AddedPoint number={i + 1} point={point} on.percent={enter_percent(i, point, value)}/>
    }
  </div>
}

fn reason(refusal: Refusal, percent: Percent) -> Text {
  match refusal {
    :taken => "{percent}% is taken by another point."
    :no_room => "There's no room for a point at {percent}%. Spread out the points around it."
    :point_gone => "That point had just changed, so your percent wasn't used."
  }
}

view AddedPoint(number: Int, point: Point, on.percent: Percent) {
  live percent_label = "Percent of added point {number}"
  live quantity_label = "Quantity of added point {number}"

  // A percent that passes other points changes the quantity too, so Tab's selection has to be made
  // again. That's only done after a percent, since a plain click should leave the digits to edit.
  var is_percent_new = false

  <div class="added-point">
    <input
      class="percent"
      inputmode="numeric"
      aria-label={@percent_label}
      value="{point.percent}"
      on.change={
        percent = entries.whole_number(@percent_label, value, 0, 100) else return
        @is_percent_new = true
        on.percent(percent)
      }
    />
    "% chance of"
    <input
      class="quantity"
      inputmode="numeric"
      aria-label={@quantity_label}
      value="{point.quantity()}"
      on.focus={if replace(edit @is_percent_new, false) { select_quantity() }}
      on.change={enter_quantity(point, @quantity_label, value)}
    />
    "or fewer"
    <button
      class="ghost icon small"
      aria-label="Remove added point {number}"
      // The second half of a double click would remove the next point too.
      on.click={if event.click_count < 2 { point_edits.remove_point(point) }}
    >
      <Icon name={icons.x}/>
    </button>
  </div>
}
