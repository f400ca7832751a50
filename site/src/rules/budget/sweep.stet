// A beam search, which decides one product at a time. It keeps the baskets that might still beat
// the best set so far, but no more than the beam is wide. If it never had to drop one for want of
// width or time, it has tried all that could matter.
import ./basket { Basket, undominated }
import ./outlook { Outlook }

// The work is counted and not timed, so that the same shop always gets the same orders.
pub data Progress { best: Basket, steps_left: Int }

// Returns true if it has shown that nothing is better than `progress.best`.
pub fn sweep(take outlook: Outlook, budget: Int, width: Int, edit progress: Progress) -> Bool {
  var beam = Beam([Basket.empty(outlook.menus.size)], progress)
  while not outlook.rest.is_empty() and not beam.baskets.is_empty() {
    index = outlook.rest[0]
    outlook.drop_first()
    beam.steps_left -= outlook.ceilings.size / 4
    Stage { outlook, index, budget, width, best: progress.best }.advance(edit beam)
  }

  for basket in beam.baskets {
    if basket.is_better(progress.best) { progress.best = basket }
  }

  progress.steps_left = beam.steps_left
  beam.is_whole
}

// A basket is only let in if its promise reaches the bar.
type Beam { baskets: List<Basket>, bar: i128, is_whole: Bool, steps_left: Int }

fn Beam.new(take baskets: List<Basket>, progress: Progress) -> Beam {
  Beam { baskets, bar: progress.best.saving, is_whole: true, steps_left: progress.steps_left }
}

// Leaves the most promising first, since they raise the next bar soonest.
fn Beam.trim(edit self, width: Int) {
  @steps_left -= @baskets.size / 2
  @baskets = undominated(replace(edit @baskets, []))
  @baskets.sort_with((a, b) => a.is_more_promising(b))
  if @baskets.size <= width { return }
  @baskets.truncate(width)
  @bar = @baskets[width - 1].promise + 1
  @is_whole = false
}

// Deciding the product at `index`. The outlook is that of the products after it.
type Stage { outlook: read Outlook, index: Int, budget: Int, width: Int, best: read Basket }

fn Stage.advance(self, edit beam: Beam) {
  parents = replace(edit beam.baskets, [])
  beam.bar = @best.saving
  for parent in parents {
    // The narrowest beam always finishes, so that there's a good set to show.
    if beam.steps_left < 0 and @width > 1 {
      beam.baskets.clear()
      beam.is_whole = false
      return
    }

    if beam.is_whole or parent.promise >= beam.bar { @branch(parent, edit beam) }
    if beam.baskets.size > 3 * @width { beam.trim(@width) }
  }

  beam.trim(@width)
}

fn Stage.branch(self, parent: Basket, edit beam: Beam) {
  start = @likeliest(@budget - parent.outlay)
  beam.steps_left -= 3
  if @child(parent, 0, beam.bar) is some(child) { beam.baskets.push(child) }
  @walk(parent, start, -1, edit beam)
  @walk(parent, start + 1, 1, edit beam)
}

// Guesses at the best number of cases: the most that are picked at the rate that they'd leave.
fn Stage.likeliest(self, room: Int) -> Int {
  menu = @outlook.menus[@index]
  var low = menu.fewest, high = menu.most
  while low < high {
    middle = (low + high + 1) / 2
    left = room - menu.outlay(middle)
    is_picked = left >= 0 and @outlook.ceilings[@outlook.last_within(left)].picks[@index] >= middle
    if is_picked { low = middle } else { high = middle - 1 }
  }

  low
}

// Tries ever more cases, or ever fewer, until those that are left can be ruled out together.
fn Stage.walk(self, parent: Basket, from: Int, step: Int, edit beam: Beam) {
  menu = @outlook.menus[@index]
  var cases = from
  while menu.fewest <= cases <= menu.most {
    if (cases - from).abs() > 16 * @width {
      beam.is_whole = false
      return
    }

    beam.steps_left -= 1
    if @child(parent, cases, beam.bar) is some(child) {
      beam.baskets.push(child)
    } else if @rules_out_beyond(parent, cases, step, beam.bar) {
      return
    }

    cases += step
  }
}

// If a ceiling rules out these cases, and one more step gains nothing at its rate, then no later
// step does either.
fn Stage.rules_out_beyond(self, parent: Basket, cases: Int, step: Int, bar: i128) -> Bool {
  menu = @outlook.menus[@index]
  if not (menu.fewest <= cases + step <= menu.most) { return true }
  left = @budget - parent.outlay - menu.outlay(cases)
  if left < 0 { return step > 0 }
  (ceiling, rate) = @outlook.lowest(left)
  parent.saving + menu.saving(cases) + ceiling < bar
    and menu.gain(rate, cases + step) <= menu.gain(rate, cases)
}

// The parent with these cases added, unless that's over the budget or can't lead to a better set.
fn Stage.child(self, parent: Basket, cases: Int, bar: i128) -> Basket? {
  menu = @outlook.menus[@index]
  outlay = parent.outlay + menu.outlay(cases)
  if outlay > @budget { return none }
  saving = parent.saving + menu.saving(cases)
  promise = saving + @outlook.most_saving(@budget - outlay)
  if promise < bar { return none }
  var child = Basket { cases: parent.cases, outlay, saving, promise }
  child.cases[@index] = cases
  if promise > @best.saving or @could_win_tie(child) { child } else { none }
}

fn Stage.could_win_tie(self, basket: Basket) -> Bool {
  room_for_less = @best.outlay - 1 - basket.outlay
  basket.cases < @best.cases
    or (room_for_less >= 0 and basket.saving + @outlook.most_saving(room_for_less) >= @best.saving)
}
