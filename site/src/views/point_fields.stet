// The sketch's points as numbers, for reading them exactly or typing them in.
import ../rules/sketch { Guess, Quantity }
import ../state/desk

table hint(guess: Guess) -> Str {
  :fewest => "Surely no fewer"
  :low    => "1 in 10 it's this or fewer"
  :middle => "As likely over as not"
  :high   => "1 in 10 it's more"
  :most   => "Surely no more"
}

pub view GuessFields() {
  <div class="guesses">
    for point in desk.sketch.points key point.percent {
      guess = point.guess() else continue
      quantity: Quantity = point.quantity()
      <label>
        {guess.label}
        <input
          inputmode="numeric"
          aria-label={guess.label}
          value={quantity}
          on.change={desk.set_quantity(point, value)}
        />
        <small>{hint(guess)}</small>
      </label>
    }
  </div>
}
