// A beam search, which decides one product at a time. It keeps the baskets that might still beat
// the best set so far, but no more than the beam is wide. If it never had to drop one for want of
// width or time, it has tried all that could matter.
import ./basket { Basket, undominated }
import ./ceiling { a_ceiling_holds }
import ./menu { Menu, fewer_gain_no_more, more_gain_no_more }
import ./outlook { Outlook }
import ./totals { by_the_first, one_more_product, saves_at_most }

// The work is counted and not timed, so that the same shop always gets the same orders.
pub data Progress { best: Basket, steps_left: Int }

// Returns true if it has shown that nothing is better than `progress.best`.
pub fn sweep(take outlook: Outlook, budget: Size, width: Int, edit progress: Progress) -> Bool {
  proved require progress.best.is_sound(outlook.menus, budget)
  spec menus = old outlook.menus
  spec sequence = old outlook.rest
  claim progress.best.is_sound(menus, budget)
  claim if result { saves_at_most(menus, sequence, budget, progress.best.saving) }

  best = copy progress.best
  var beam = Beam {
    baskets: [Basket.empty(outlook.menus)],
    bar: best.saving,
    is_whole: true,
    steps_left: progress.steps_left,
  }

  while not outlook.rest.is_empty() and not beam.baskets.is_empty() {
    invariant identical(outlook.menus, menus) and beam.is_sound(menus, budget)
    invariant beam.bar == best.saving or not beam.is_whole
    invariant every limit: i128 {
      if beam.is_capped(menus, outlook.rest, budget, limit) {
        saves_at_most(menus, sequence, budget, limit)
      }
    }

    index = outlook.rest[0]
    spec before = outlook.rest
    outlook.drop_first()
    prove before == [index] + outlook.rest
    beam.steps_left -= outlook.ceilings.size / 4
    Stage { outlook, index, budget, width, best }.advance(edit beam)
  }

  for at, basket in beam.baskets {
    invariant progress.best.is_sound(menus, budget) and progress.best.saving >= best.saving
    invariant every seen in beam.baskets[..at] { seen.saving <= progress.best.saving }

    if basket.is_better(progress.best) { progress.best = basket }
  }

  progress.steps_left = beam.steps_left
  prove if beam.is_whole {
    beam.is_capped(menus, outlook.rest, budget, progress.best.saving)
  }

  beam.is_whole
}

// A basket is only let in if its promise reaches the bar.
type Beam { baskets: List<Basket>, bar: i128, is_whole: Bool, steps_left: Int }

spec fn Beam.is_sound(self, menus: [Menu], budget: Int) -> Bool {
  every basket in @baskets { basket.is_sound(menus, budget) }
}

// Neither what it has kept nor what it has turned away can save more than `limit`. The proof works
// backward: if that's so after a change, it was so before, and so in the end for the empty basket.
spec fn Beam.is_capped(self, menus: [Menu], rest: [Int], budget: Int, limit: Int) -> Bool {
  @is_whole
    and @bar <= limit
    and every basket in @baskets { basket.is_capped(menus, rest, budget, limit) }
}

// Deciding the product at `index`. The outlook is that of the products after it.
type Stage { outlook: read Outlook, index: Int, budget: Int, width: Int, best: read Basket }
  where 0 <= index < outlook.menus.size

fn Stage.menu(self) -> read Menu { @outlook.menus[@index] }

spec fn Stage.caps(self, beam: Beam, limit: Int) -> Bool {
  beam.is_capped(@outlook.menus, @outlook.rest, @budget, limit)
}

spec fn Stage.caps_child(self, parent: Basket, cases: Int, limit: Int) -> Bool {
  room = @budget - parent.outlay - @menu().spent_on(cases)
  saves_at_most(
    @outlook.menus,
    @outlook.rest,
    room,
    limit - parent.saving - @menu().saved_by(cases),
  )
}

spec fn Stage.caps_parent(self, parent: Basket, limit: Int) -> Bool {
  parent.is_capped(@outlook.menus, [@index] + @outlook.rest, @budget, limit)
}

// Each part of a stage leaves the beam like this, beside how it found it.
spec fn Stage.follows(self, beam: Beam, before: Beam) -> Bool {
  beam.is_sound(@outlook.menus, @budget)
    and (not beam.is_whole or (before.is_whole and beam.bar == before.bar))
    and every limit: i128 {
      if @caps(beam, limit) { @caps(before, limit) }
    }
}

fn Stage.advance(self, edit beam: Beam) {
  proved require beam.is_sound(@outlook.menus, @budget)
  claim beam.is_sound(@outlook.menus, @budget)
  claim not beam.is_whole or (old beam.is_whole and beam.bar == @best.saving)
  claim every limit: i128 {
    if @caps(beam, limit) {
      every parent in old beam.baskets { @caps_parent(parent, limit) }
    }
  }

  parents = replace(edit beam.baskets, [])
  beam.bar = @best.saving
  for at, parent in parents {
    invariant every limit: i128 {
      if @caps(beam, limit) {
        every done in parents[..at] { @caps_parent(done, limit) }
      }
    }

    // The narrowest beam always finishes, so that there's a good set to show.
    if beam.steps_left < 0 and @width > 1 {
      beam.baskets.clear()
      beam.is_whole = false
      return
    }

    if beam.is_whole or parent.promise >= beam.bar { @branch(parent, edit beam) }
    if beam.baskets.size > 3 * @width { @trim(edit beam) }
  }

  @trim(edit beam)
}

// Leaves the most promising first, since they raise the next stage's bar soonest.
fn Stage.trim(self, edit beam: Beam) {
  proved require beam.is_sound(@outlook.menus, @budget)
  claim @follows(beam, old beam)

  beam.steps_left -= beam.baskets.size / 2
  beam.baskets = undominated(replace(edit beam.baskets, []))
  beam.baskets.sort_with((a, b) => a.is_more_promising(b))
  if beam.baskets.size <= @width { return }
  beam.baskets.truncate(@width)
  beam.bar = beam.baskets[@width - 1].promise + 1
  beam.is_whole = false
}

fn Stage.branch(self, parent: Basket, edit beam: Beam) {
  proved require parent.is_sound(@outlook.menus, @budget) and beam.is_sound(@outlook.menus, @budget)
  proved require beam.bar == @best.saving or not beam.is_whole
  claim @follows(beam, old beam)
  claim every limit: i128 {
    if @caps(beam, limit) { @caps_parent(parent, limit) }
  }

  start = @likeliest(@budget - parent.outlay)
  _ = @add_child(parent, 0, edit beam)
  @walk(parent, start, -1, edit beam)
  @walk(parent, start + 1, 1, edit beam)
  prove every limit: i128 {
    if @caps(beam, limit) { @caps_parent(parent, limit) }
  } by {
    by_the_first(
      @outlook.menus,
      [@index] + @outlook.rest,
      @budget - parent.outlay,
      limit - parent.saving,
    )
  }
}

// Guesses at the best number of cases: the most that are picked at the rate that they'd leave.
fn Stage.likeliest(self, room: Int) -> Int {
  claim @menu().fewest <= result <= @menu().most

  menu = @menu()
  var low: Int = menu.fewest, high: Int = menu.most
  while low < high {
    middle = (low + high + 1) / 2
    left = room - menu.outlay(middle)
    is_picked = left >= 0 and @outlook.ceilings[@outlook.last_within(left)].picks[@index] >= middle
    if is_picked { low = middle } else { high = middle - 1 }
  }

  low
}

type Step = Int where it == -1 or it == 1

spec fn is_onward(cases: Int, from: Int, step: Step) -> Bool {
  if step > 0 { cases >= from } else { cases <= from }
}

// Tries ever more cases, or ever fewer, until those that are left can be ruled out together.
fn Stage.walk(self, parent: Basket, from: Int, step: Step, edit beam: Beam) {
  proved require parent.is_sound(@outlook.menus, @budget) and beam.is_sound(@outlook.menus, @budget)
  proved require beam.bar == @best.saving or not beam.is_whole
  proved require if step > 0 { from >= @menu().fewest } else { from <= @menu().most }
  claim @follows(beam, old beam)
  claim every limit: i128 {
    every other in @menu().fewest..=@menu().most {
      if @caps(beam, limit) and is_onward(other, from, step) { @caps_child(parent, other, limit) }
    }
  }

  menu = @menu()
  var cases = from
  while menu.fewest <= cases <= menu.most {
    invariant every limit: i128 {
      every other in menu.fewest..=menu.most {
        if @caps(beam, limit)
            and is_onward(other, from, step)
            and not is_onward(other, cases, step) {
          @caps_child(parent, other, limit)
        }
      }
    }

    // A narrow beam would drop nearly all of a long walk anyway.
    if (cases - from).abs() > 16 * @width {
      beam.is_whole = false
      return
    }

    if not @add_child(parent, cases, edit beam) {
      beam.steps_left -= 2
      if @rules_out_beyond(parent, cases, step, beam.bar) { return }
    }

    cases += step
  }
}

// If a ceiling rules out these cases, and one more step gains nothing at its rate, then no later
// step does either.
fn Stage.rules_out_beyond(self, parent: Basket, cases: Int, step: Step, bar: i128) -> Bool {
  proved require @menu().fewest <= cases <= @menu().most
  claim every limit: i128 {
    every other in @menu().fewest..=@menu().most {
      if result and limit >= bar and is_onward(other, cases + step, step) {
        @caps_child(parent, other, limit)
      }
    }
  }

  menu = @menu()
  if not (menu.fewest <= cases + step <= menu.most) { return true }
  left = @budget - parent.outlay - menu.outlay(cases)
  if left < 0 { return step > 0 }
  (height, position) = @outlook.lowest(left)
  ceiling = @outlook.ceilings[position]
  if parent.saving + menu.saving(cases) + height >= bar { return false }
  if menu.gain(ceiling.rate, cases + step) > menu.gain(ceiling.rate, cases) { return false }
  prove every limit: i128 {
    every other in menu.fewest..=menu.most {
      if limit >= bar and is_onward(other, cases, step) { @caps_child(parent, other, limit) }
    }
  } by {
    if step > 0 {
      more_gain_no_more(menu, ceiling.rate, cases, other)
    } else {
      fewer_gain_no_more(menu, ceiling.rate, cases, other)
    }

    spec room = @budget - parent.outlay - menu.spent_on(other)
    spec needed = limit - parent.saving
    mul_monotonic(height + menu.saved_by(cases), needed, ceiling.rate.cents)
    a_ceiling_holds(ceiling, @outlook.menus, @outlook.rest, room, needed - menu.saved_by(other))
  }

  true
}

// Returns false if the parent with these cases is over the budget, or can't lead to a better set.
fn Stage.add_child(self, parent: Basket, cases: Int, edit beam: Beam) -> Bool {
  require parent.cases[@index] == 0
  proved require parent.is_sound(@outlook.menus, @budget) and beam.is_sound(@outlook.menus, @budget)
  proved require @menu().has(cases) and (beam.bar == @best.saving or not beam.is_whole)
  claim @follows(beam, old beam)
  claim every limit: i128 {
    if @caps(beam, limit) { @caps_child(parent, cases, limit) }
  }

  beam.steps_left -= 1
  outlay = parent.outlay + @menu().outlay(cases)
  if outlay > @budget { return false }
  saving = parent.saving + @menu().saving(cases)
  promise = saving + @outlook.most_saving(@budget - outlay)
  if promise < beam.bar { return false }
  var child = Basket { cases: parent.cases, outlay, saving, promise }
  child.cases[@index] = cases
  if promise == @best.saving and not @could_win_tie(child) { return false }
  proof one_more_product(@outlook.menus, parent.cases, child.cases, @index)
  prove child.is_sound(@outlook.menus, @budget)
  beam.baskets.push(child)
  true
}

// It would have to come to less outlay than the best set, or to smaller orders for the first tabs.
fn Stage.could_win_tie(self, basket: Basket) -> Bool {
  room_for_less = @best.outlay - 1 - basket.outlay
  basket.cases < @best.cases
    or (room_for_less >= 0 and basket.saving + @outlook.most_saving(room_for_less) >= @best.saving)
}
