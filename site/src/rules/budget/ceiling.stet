// Limits on what some products can save with some money, by Lagrangian relaxation. If each product
// takes what gains most at some rate, then other orders can only save more by spending more, and at
// no better than that rate.
import ./menu { Menu, Rate }
import ./totals {
  first_and_rest, is_choice, places, saved, saved_at, saves_at_most, spent, spent_at,
}

// `picks` has every product's cases at the rate, and the totals are those of the undecided ones.
pub data Ceiling { rate: Rate, picks: List<Int>, outlay: Int, saving: i128 }

pub spec fn Ceiling.is_over(self, menus: [Menu], rest: [Int]) -> Bool {
  opaque
  @picks.size == menus.size
    and (every i in 0..menus.size { menus[i].is_pick(@rate, @picks[i]) })
    and @outlay == spent(menus, @picks, rest)
    and @saving == saved(menus, @picks, rest)
}

fn Ceiling.new(menus: [Menu], rate: Rate) -> Ceiling {
  claim result.is_over(menus, places(menus))

  picks = menus.map(menu => menu.pick(rate))
  var outlay = 0, saving = i128(0)
  for i, menu in menus {
    invariant outlay == spent(menus, picks, range_list(0, i))
    invariant saving == saved(menus, picks, range_list(0, i))

    outlay += menu.outlay(picks[i])
    saving += menu.saving(picks[i])
  }

  Ceiling { rate, picks, outlay, saving }
}

// Saving more than `limit` in this room would gain more at the ceiling's rate than its picks do.
pub spec fn Ceiling.is_under(self, room: Int, limit: Int) -> Bool {
  @rate.net(limit + 1, room) > @rate.net(@saving, @outlay)
}

// The undecided products save no more than this with `room` cents.
pub fn Ceiling.at(self, room: Int) -> i128 {
  claim @is_under(room, result)

  @saving + (@rate.saving * (room - @outlay)).floor_div(@rate.cents)
}

pub fn Ceiling.without_first(self, menus: [Menu], rest: [Int]) -> Ceiling {
  claim if @is_over(menus, rest) { result.is_over(menus, rest[1..]) }

  (menu, cases) = (menus[rest[0]], @picks[rest[0]])
  Ceiling { ..self, outlay: @outlay - menu.outlay(cases), saving: @saving - menu.saving(cases) }
}

// No item saves over $100,000, and none that has a price costs under a cent.
const prohibitive = Rate { saving: 10_000_000_000_000, cents: 1 }

// Returns ceilings by rising outlay. Any rates would be sound, but the closer they are, the more
// they rule out. So they're exact at the budget, and spread out with their distance from it.
pub fn ceilings_around(menus: [Menu], budget: Int) -> List<Ceiling> {
  claim every ceiling in result { ceiling.is_over(menus, places(menus)) }

  var found: List<Ceiling> = [Ceiling(menus, prohibitive)]
  var ahead: List<Ceiling> = [Ceiling(menus, Rate { saving: 0, cents: 1 })]
  while ahead.pop() is some(high) {
    invariant every ceiling in found { ceiling.is_over(menus, places(menus)) }
    invariant every ceiling in ahead { ceiling.is_over(menus, places(menus)) }

    low = found[found.size - 1]
    (saving, cents) = (high.saving - low.saving, high.outlay - low.outlay)
    distance = max(low.outlay - budget, budget - high.outlay)
    if cents > 0 and cents > distance / 4 {
      between = Ceiling(menus, Rate { saving, cents })
      if between.outlay > low.outlay {
        ahead.push(high)
        ahead.push(between)
        continue
      }

      // Nothing lies between the two, so this one is exact from the first to the second.
      found.push(between)
    }

    found.push(high)
  }

  found
}

pub proof fn a_ceiling_holds(ceiling: Ceiling, menus: [Menu], rest: [Int], room: Int, limit: Int) {
  require ceiling.is_over(menus, rest) and ceiling.is_under(room, limit)
  claim saves_at_most(menus, rest, room, limit)

  prove every cases: List<Int> {
    if is_choice(menus, cases) and spent(menus, cases, rest) <= room {
      saved(menus, cases, rest) <= limit
    }
  } by {
    the_picks_gain_most(ceiling.rate, menus, ceiling.picks, cases, rest)
  }
}

proof fn the_picks_gain_most(rate: Rate, menus: [Menu], picks: [Int], cases: [Int], rest: [Int]) {
  require is_choice(menus, cases) and picks.size == menus.size
  require every i in 0..menus.size { menus[i].is_pick(rate, picks[i]) }
  claim rate.net(saved(menus, cases, rest), spent(menus, cases, rest))
    <= rate.net(saved(menus, picks, rest), spent(menus, picks, rest))

  if rest.size == 0 { return }
  the_picks_gain_most(rate, menus, picks, cases, rest[1..])
  first_and_rest(menus, cases, rest)
  first_and_rest(menus, picks, rest)
  spec i = rest[0]
  prove rate.net(saved_at(menus, cases, i), spent_at(menus, cases, i))
    <= rate.net(saved_at(menus, picks, i), spent_at(menus, picks, i))
}
