// What the search's claims are about. `cases` has a number for each menu, and `which` has the
// places of the menus that count.
import ./menu { Menu, nothing_saves_nothing }

pub spec fn is_choice(menus: [Menu], cases: [Int]) -> Bool {
  cases.size == menus.size and every i in 0..menus.size { menus[i].has(cases[i]) }
}

pub spec fn places(menus: [Menu]) -> [Int] { range_list(0, menus.size) }

pub spec fn spent_at(menus: [Menu], cases: [Int], i: Int) -> Int {
  if 0 <= i < min(menus.size, cases.size) { menus[i].spent_on(cases[i]) } else { 0 }
}

pub spec fn saved_at(menus: [Menu], cases: [Int], i: Int) -> Int {
  if 0 <= i < min(menus.size, cases.size) { menus[i].saved_by(cases[i]) } else { 0 }
}

pub spec fn spent(menus: [Menu], cases: [Int], which: [Int]) -> Int {
  which.sum(i => spent_at(menus, cases, i))
}

pub spec fn saved(menus: [Menu], cases: [Int], which: [Int]) -> Int {
  which.sum(i => saved_at(menus, cases, i))
}

// However these products are ordered for `room` cents or less, they save no more than `limit`.
pub spec fn saves_at_most(menus: [Menu], which: [Int], room: Int, limit: Int) -> Bool {
  opaque
  every cases: List<Int> {
    if is_choice(menus, cases) and spent(menus, cases, which) <= room {
      saved(menus, cases, which) <= limit
    }
  }
}

pub proof fn first_and_rest(menus: [Menu], cases: [Int], which: [Int]) {
  require which.size > 0
  claim spent(menus, cases, which)
    == spent_at(menus, cases, which[0]) + spent(menus, cases, which[1..])
  claim saved(menus, cases, which)
    == saved_at(menus, cases, which[0]) + saved(menus, cases, which[1..])
}

// A limit holds if it holds for every way of ordering the first product.
pub proof fn by_the_first(menus: [Menu], which: [Int], room: Int, limit: Int) {
  require which.size > 0 and 0 <= which[0] < menus.size

  spec menu = menus[which[0]]

  require every count in 0..=menu.most {
    if menu.has(count) {
      saves_at_most(menus, which[1..], room - menu.spent_on(count), limit - menu.saved_by(count))
    }
  }

  claim saves_at_most(menus, which, room, limit)

  prove every cases: List<Int> {
    if is_choice(menus, cases) and spent(menus, cases, which) <= room {
      saved(menus, cases, which) <= limit
    }
  }
}

pub proof fn one_more_product(menus: [Menu], before: [Int], after: [Int], index: Int) {
  require before.size == menus.size and after.size == menus.size and 0 <= index < menus.size
  require before[index] == 0 and every i in 0..menus.size { i == index or before[i] == after[i] }
  claim spent(menus, after, places(menus))
    == spent(menus, before, places(menus)) + menus[index].spent_on(after[index])
  claim saved(menus, after, places(menus))
    == saved(menus, before, places(menus)) + menus[index].saved_by(after[index])

  nothing_saves_nothing(menus[index])
  sum_differs_at(
    places(menus),
    index,
    i => spent_at(menus, before, i),
    i => spent_at(menus, after, i),
  )
  sum_differs_at(
    places(menus),
    index,
    i => saved_at(menus, before, i),
    i => saved_at(menus, after, i),
  )
}
