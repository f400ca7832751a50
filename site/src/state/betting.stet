// Which bet she's looking at, and what she has said about it.
import ./desk
import ./shown
import ../rules/bets { Bet, Kind, even_bet }
import ../rules/correction { Choice, Strength, corrected, full_strength, turned_back }
import ../rules/curve { Curve }
import ../rules/shop { Product }
import ../rules/sketch { Sketch }

pub data Step { choice: Choice, strength: Strength }

// A side that she picked, and the sketch that came of it. If there was no room, `latest_step` is
// an earlier pick's.
pub data Pick {
  product_id: Int,
  bet: Bet,
  choice: Choice,
  had_room: Bool,
  sketch: Sketch,
  latest_step: Step?,
}

// A product's id, and the bet that she has turned to for it.
var turned_to: (Int, Kind)? = none
var latest_pick: Pick? = none

pub live offered = Kind.all.filter_map(kind => even_bet(shown.forecast.curve, kind))

// It's none once she has accepted them all.
pub live current: Bet? = @offered.first_where(bet => @turned_to == (desk.product.id, bet.kind))
  else @offered.first_where(bet => not is_accepted(bet))

// A pick is only news until the sketch changes, or she turns to another bet.
pub live fresh_pick: Pick? = match @latest_pick {
  some(pick)
    if pick.product_id == desk.product.id
      and pick.sketch == shown.sketch
      and @turned_to == (pick.product_id, pick.bet.kind) => pick
  else => none
}

// She accepts a bet's very numbers, so it's asked again if the curve moves them.
pub fn is_accepted(bet: Bet) -> Bool { desk.product.accepted.has(bet) }

pub fn turn_to(kind: Kind) { @turned_to = (desk.product.id, kind) }

fn offers(sketch: Sketch, bet: Bet) -> Bool { even_bet(Curve(sketch), bet.kind) == bet }

// Returns false, and does nothing, if the saved sketch no longer offers the bet.
pub fn accept(bet: Bet) -> Bool {
  is_counted = desk.change(it => accept_for(edit it, bet)) else false
  if not is_counted { return false }
  @turned_to = none
  @latest_pick = none
  true
}

fn accept_for(edit product: Product, bet: Bet) -> Bool {
  if not offers(product.sketch, bet) { return false }
  if not product.accepted.has(bet) {
    product.accepted.retain(other => other.kind != bet.kind)
    product.accepted.push(bet)
  }

  true
}

// Returns false in the same way as `accept`.
pub fn prefer(bet: Bet, choice: Choice) -> Bool {
  earlier = if @fresh_pick?.bet.kind == bet.kind { @fresh_pick?.latest_step } else { none }
  strength: Strength = match earlier {
    none => full_strength
    some(last) if last.choice == choice => last.strength
    some(last) => turned_back(last.strength)
  }

  step = Step { choice, strength }
  effect = desk.change(it => lean(edit it, bet, step)) else :not_counted
  if effect == :not_counted { return false }
  had_room = effect == :leaned
  turn_to(bet.kind)
  latest_step: Step? = if had_room { step } else { earlier }
  @latest_pick = Pick {
    product_id: desk.product.id,
    bet,
    choice,
    had_room,
    sketch: shown.sketch,
    latest_step,
  }

  true
}

type Effect = not_counted | no_room | leaned

fn lean(edit product: Product, bet: Bet, step: Step) -> Effect {
  if not offers(product.sketch, bet) { return :not_counted }
  product.accepted.retain(other => other.kind != bet.kind)
  product.sketch = corrected(product.sketch, bet, step.choice, step.strength) else return :no_room
  :leaned
}
