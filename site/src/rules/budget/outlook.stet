// The most that the undecided products could save with the money that's left.
import ./ceiling { Ceiling }
import ./menu { Menu, Rate }

// `rest` has those products' places among the menus, in the sequence in which they'll be decided.
// Whatever they come to is a multiple of `grain` cents.
pub type Outlook {
  pub readonly menus: [Menu],
  pub readonly rest: List<Int>,
  pub readonly ceilings: List<Ceiling>,
  grain: Int,
}

pub fn Outlook.new(menus: [Menu], take rest: List<Int>, take ceilings: List<Ceiling>) -> Outlook {
  Outlook { grain: grain_of(menus, rest), menus, rest, ceilings }
}

fn grain_of(menus: [Menu], rest: [Int]) -> Int {
  var grain = 0
  for index in rest {
    if menus[index].most > 0 { grain = grain.gcd(menus[index].case_price) }
  }

  max(grain, 1)
}

pub fn Outlook.drop_first(edit self) {
  index = @rest.remove(0)
  @ceilings = @ceilings.map(it => it.without(@menus[index], index))
  @grain = grain_of(@menus, @rest)
}

// The position of the last ceiling whose picks fit in this room.
pub fn Outlook.last_within(self, room: Int) -> Int {
  max(@ceilings.partition_point(it => it.outlay <= room) - 1, 0)
}

// The lowest ceiling at this room, and its rate. That's one of the two whose outlays are nearest.
pub fn Outlook.lowest(self, room: Int) -> (i128, Rate) {
  position = @last_within(room)
  (below, above) = (@ceilings[position], @ceilings[min(position + 1, @ceilings.size - 1)])
  (first, second) = (below.at(room), above.at(room))
  if first <= second { (first, below.rate) } else { (second, above.rate) }
}

pub fn Outlook.most_saving(self, room: Int) -> i128 { @lowest(room - room % @grain).0 }
