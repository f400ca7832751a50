// Finds the best set of orders within a budget. That's a knapsack problem, which no known method
// always settles quickly. So it sweeps with ever wider beams, until one of them has settled it or
// the steps have run out.
import ./basket { Basket }
import ./ceiling { Ceiling, ceilings_around }
import ./menu { Menu }
import ./outlook { Outlook }
import ./sweep { Progress, sweep }
import ./totals { is_choice, places, saved, saves_at_most, spent }

pub data Found { cases: List<Int>, is_best: Bool }

// It's for a budget that doesn't cover every menu's most.
pub fn search(menus: [Menu], budget: Size, max_steps: Int) -> Found {
  claim is_choice(menus, result.cases) and spent(menus, result.cases, places(menus)) <= budget
  claim if result.is_best {
    saves_at_most(menus, places(menus), budget, saved(menus, result.cases, places(menus)))
  }

  ceilings = ceilings_around(menus, budget)
  var progress = Progress {
    best: Basket.empty(menus),
    steps_left: max_steps - ceilings.size * menus.size,
  }

  var width = 1
  loop {
    invariant progress.best.is_sound(menus, budget)

    for sequence in sequences(menus, budget, ceilings, progress.best) {
      if sweep(Outlook(menus, sequence, ceilings), budget, width, edit progress) {
        return Found { cases: progress.best.cases, is_best: true }
      }
    }

    if progress.steps_left < 0 { return Found { cases: progress.best.cases, is_best: false } }
    width *= 4
  }
}

// Any sequence of the products gives the same answer, but these keep the fewest baskets.
fn sequences(menus: [Menu], budget: Int, ceilings: [Ceiling], best: Basket) -> List<List<Int>> {
  claim every sequence in result { is_permutation(sequence, places(menus)) }

  position = ceilings.partition_point(it => it.outlay <= budget)
  (within, over) = (ceilings[position - 1], ceilings[position])
  (rate, gap) = (within.rate, within.at(budget) - best.saving)

  // A ceiling takes it that money can be spent in any amounts, so the largest amounts go first. A
  // minimum is one of those only while it's in doubt whether to order that product at all.
  amounts = menus.map(menu => {
    is_in_doubt = menu.gain(rate, menu.peak(rate)).abs() <= gap * rate.cents
    if is_in_doubt { menu.outlay(menu.fewest) } else { menu.case_price }
  })

  largest_first = List.filled_by(menus.size, index => index).sorted_by(index => -amounts[index])

  // Products that are equally good uses of the last dollar make very many ties. Those are quickly
  // broken if the products go last, and in the order of their tabs.
  is_tied = List.filled_by(menus.size, index => within.picks[index] != over.picks[index])
  if is_tied.count(it => it) < 2 { return [largest_first] }
  tied_last = largest_first.sorted_by(index => if is_tied[index] { index } else { -1 })
  if gap == 0 { [tied_last] } else { [largest_first, tied_last] }
}
