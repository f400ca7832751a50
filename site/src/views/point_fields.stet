// The sketch's points as numbers, for reading them exactly or typing them in.
import browser
import icons { Icon }
import ../rules/sketch { Guess, Point, Quantity }
import ../state/desk

table hint(guess: Guess) -> Str {
  :fewest => "Surely no fewer"
  :low    => "1 in 10 it's this or fewer"
  :middle => "As likely over as not"
  :high   => "1 in 10 it's more"
  :most   => "Surely no more"
}

pub view GuessFields() {
  <div class="guesses">
    for point in desk.sketch.points key point.percent {
      guess = point.guess() else continue
      quantity: Quantity = point.quantity()
      <label>
        {guess.label}
        <input
          inputmode="numeric"
          aria-label={guess.label}
          value={quantity}
          on.focus={select_guess()}
          on.change={desk.set_quantity(point, value)}
        />
        <small>{hint(guess)}</small>
      </label>
    }
  </div>
}

// The guess that she has just left may have pushed this one. Redrawing it loses the selection that
// Tab made, and what she typed next would go on its end.
action select_guess() {
  restart if running

  await next_draw()
  field = document.query_selector(".guesses input:focus")?.as<HTMLInputElement>() else return
  field.select()
}

pub view AddedPoints() {
  live added = desk.sketch.points.filter(point => point.guess() is none)

  <div class="added-points" tabindex="-1">
    <button
      class="small"
      disabled={desk.sketch.roomiest_percent() is none}
      on.click={desk.add_point()}
    >
      <Icon name={icons.plus}/>"Add a point"
    </button>
    if @added.is_empty() {
      <span class="muted">"Or press the curve anywhere, and pull it into shape."</span>
    }
    for i, point in @added key i { <AddedPoint number={i + 1} point={point}/> }
  </div>
}

view AddedPoint(number: Int, point: Point) {
  live quantity: Quantity = point.quantity()

  <div class="added-point">
    <input
      class="percent"
      inputmode="numeric"
      aria-label="Percent of added point {number}"
      value={point.percent}
      on.change={desk.set_percent(point, value)}
    />
    "% chance of"
    <input
      inputmode="numeric"
      aria-label="Quantity of added point {number}"
      value={@quantity}
      on.change={desk.set_quantity(point, value)}
    />
    "or fewer"
    <button
      class="ghost icon small"
      aria-label="Remove added point {number}"
      // The second half of a double click would remove the next point too.
      on.click={if event.click_count < 2 { desk.remove_point(point) }}
    >
      <Icon name={icons.x}/>
    </button>
  </div>
}
