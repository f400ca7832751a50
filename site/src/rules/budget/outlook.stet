// The most that the undecided products could save with the money that's left.
import ./ceiling { Ceiling, a_ceiling_holds }
import ./menu { Menu }
import ./totals { is_choice, saves_at_most, spent }

// `rest` has those products' places among the menus, in the sequence in which they'll be decided.
// Whatever they come to is a multiple of `grain` cents.
pub type Outlook {
  pub readonly menus: [Menu],
  pub readonly rest: List<Int>,
  pub readonly ceilings: List<Ceiling>,
  grain: Int,
}
  claim every ceiling in @ceilings { ceiling.is_over(@menus, @rest) }
  claim is_grain(@menus, @rest, @grain)

spec fn is_grain(menus: [Menu], rest: [Int], grain: Int) -> Bool {
  grain >= 1 and every i in rest {
    0 <= i < menus.size and (menus[i].most == 0 or menus[i].case_price % grain == 0)
  }
}

pub fn Outlook.new(menus: [Menu], take rest: List<Int>, take ceilings: List<Ceiling>) -> Outlook {
  proved require every ceiling in ceilings { ceiling.is_over(menus, rest) }
  claim identical(result.menus, menus) and result.rest == rest

  Outlook { grain: grain_of(menus, rest), menus, rest, ceilings }
}

fn grain_of(menus: [Menu], rest: [Int]) -> Int {
  claim is_grain(menus, rest, result)

  var grain = 0
  for at, index in rest {
    invariant grain >= 0 and every i in rest[..at] {
      0 <= i < menus.size and (menus[i].most == 0 or divides(grain, menus[i].case_price))
    }

    if menus[index].most > 0 { grain = grain.gcd(menus[index].case_price) }
  }

  max(grain, 1)
}

pub fn Outlook.drop_first(edit self) {
  claim identical(@menus, old @menus) and @rest == (old @rest)[1..]

  ceilings = @ceilings.map(it => it.without_first(@menus, @rest))
  @ceilings = ceilings
  _ = @rest.remove(0)
  @grain = grain_of(@menus, @rest)
}

// The position of the last ceiling whose picks fit in this room.
pub fn Outlook.last_within(self, room: Int) -> Int {
  max(@ceilings.partition_point(it => it.outlay <= room) - 1, 0)
}

// The height and the position of the lowest ceiling at this room. That's one of the two whose
// outlays are nearest.
pub fn Outlook.lowest(self, room: Int) -> (i128, Int) {
  claim 0 <= result.1 < @ceilings.size and @ceilings[result.1].is_under(room, result.0)

  below = @last_within(room)
  above = min(below + 1, @ceilings.size - 1)
  (first, second) = (@ceilings[below].at(room), @ceilings[above].at(room))
  if first <= second { (first, below) } else { (second, above) }
}

pub fn Outlook.most_saving(self, room: Int) -> i128 {
  proved require room >= 0
  claim saves_at_most(@menus, @rest, room, result)

  usable = room - room % @grain
  (height, position) = @lowest(usable)
  proof a_ceiling_holds(@ceilings[position], @menus, @rest, usable, height)
  prove every cases: List<Int> {
    if is_choice(@menus, cases) and spent(@menus, cases, @rest) <= room {
      spent(@menus, cases, @rest) <= usable
    }
  } by {
    spent_in_grains(@menus, cases, @rest, @grain)
  }

  height
}

spec fn divides(divisor: Int, number: Int) -> Bool {
  number == 0 or (divisor > 0 and number % divisor == 0)
}

proof fn spent_in_grains(menus: [Menu], cases: [Int], rest: [Int], grain: Int) {
  require is_choice(menus, cases) and is_grain(menus, rest, grain)
  claim spent(menus, cases, rest) >= 0 and spent(menus, cases, rest) % grain == 0

  if rest.size == 0 { return }
  spent_in_grains(menus, cases, rest[1..], grain)
}
