// Limits on what some products can save with some money, by Lagrangian relaxation. If each product
// takes what gains most at some rate, then other orders can only save more by spending more, and at
// no better than that rate.
import ./menu { Menu, Rate }

// `picks` has every product's cases at the rate, and the totals are those of the undecided ones.
pub data Ceiling { rate: Rate, picks: List<Int>, outlay: Int, saving: i128 }

fn Ceiling.new(menus: [Menu], rate: Rate) -> Ceiling {
  var picks = List<Int>(), outlay = 0, saving = i128(0)
  for menu in menus {
    cases = menu.pick(rate)
    picks.push(cases)
    outlay += menu.outlay(cases)
    saving += menu.saving(cases)
  }

  Ceiling { rate, picks, outlay, saving }
}

// The undecided products save no more than this with `room` cents.
pub fn Ceiling.at(self, room: Int) -> i128 {
  @saving + (@rate.saving * (room - @outlay)).floor_div(@rate.cents)
}

pub fn Ceiling.without(self, menu: Menu, index: Size) -> Ceiling {
  cases = @picks[index]
  Ceiling { ..self, outlay: @outlay - menu.outlay(cases), saving: @saving - menu.saving(cases) }
}

// No item saves over $100,000, and none that has a price costs under a cent.
const prohibitive = Rate { saving: 10_000_000_000_000, cents: 1 }

// Returns ceilings by rising outlay. Any rates would be sound, but the closer they are, the more
// they rule out. So they're exact at the budget, and spread out with their distance from it.
pub fn ceilings_around(menus: [Menu], budget: Int) -> List<Ceiling> {
  var found: List<Ceiling> = [Ceiling(menus, prohibitive)]
  var ahead: List<Ceiling> = [Ceiling(menus, Rate { saving: 0, cents: 1 })]
  while ahead.pop() is some(high) {
    low = found[found.size - 1]
    (saving, cents) = (high.saving - low.saving, high.outlay - low.outlay)
    distance = max(low.outlay - budget, budget - high.outlay)
    if cents > 0 and cents > distance / 4 {
      between = Ceiling(menus, Rate { saving, cents })
      if between.outlay > low.outlay {
        ahead.push(high)
        ahead.push(between)
        continue
      }

      // Nothing lies between the two, so this one is exact from the first to the second.
      found.push(between)
    }

    found.push(high)
  }

  found
}
