import test_tabs { css, open_tab }
import ../reading { corners, guesses, is_near, passes_through }
import ../steps { enter, enter_guesses, open_flat }

with test_tabs

test "the curve and the hump are drawn from the guesses" {
  tab = open_flat()
  expect tab.texts(css("#curve .tick")) == ["0", "20", "40", "60", "80", "100", "120"]
  curve = corners(tab, "#curve .line")
  hump = corners(tab, "#hump .outline")
  for n in 0..=120 {
    expect is_near(curve[n + 1].0, F64(n + 1) / 1.21) and is_near(curve[n + 1].1, F64(min(n, 100)))
    expect is_near(hump[n].0, (F64(n) + 0.5) / 1.21)
    expect is_near(hump[n].1, if 1 <= n <= 100 { 92.0 } else { 0.0 })
  }
}

test "a few quantities each get a bar, as tall as its chance" {
  tab = open_tab("/")
  enter_guesses(tab, [0, 0, 1, 2, 3])
  expect corners(tab, "#hump .outline").map(it => it.1)
    == [23.0, 23.0, 92.0, 92.0, 92.0, 92.0, 23.0, 23.0]
}

test "the widest curve is drawn with few corners, and still through its points" {
  tab = open_tab("/")
  enter(tab, "Most", "100000")
  expect corners(tab, "#curve .line").size < 520
  expect passes_through(tab, "#curve .line", 0.12, 50.0)
}

test "a guess that's typed past the others pushes them along" {
  tab = open_tab("/")
  enter(tab, "Low", "250")
  expect guesses(tab) == "20 250 251 252 300"
  enter(tab, "Most", "0")
  expect guesses(tab) == "0 0 1 2 3"
}

test "a guess that isn't a quantity changes nothing" {
  tab = open_tab("/")
  enter(tab, "Middle", each("", "lots", "-4", "1.5", "100001"))
  tab.focus("Low")
  expect guesses(tab) == "20 70 120 200 300"
}

test "after Tab, typing replaces a guess that has just been pushed" {
  tab = open_tab("/")
  tab.type("Low", "250")
  for key in ["tab", "2", "7", "0", "enter"] { tab.press(key) }
  expect guesses(tab) == "20 250 270 271 300"
}

test "the widest flat hump is level right to its end" {
  tab = open_tab("/")
  enter_guesses(tab, [1, 10_000, 50_000, 90_000, 100_000])

  // The first column takes in the quantity 0, which has no chance.
  expect corners(tab, "#hump .outline")[1..].all(corner => is_near(corner.1, 92.0))
}
