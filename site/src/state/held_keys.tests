import test_tabs { css, open_tab }
import ../reading { guesses, orders }
import ../rules/samples { near_twins }
import ../rules/shop { Shop }
import ../steps { enter, open_shop }

with test_tabs

test "a key that's held gets quick searches, and a full one when it's let go" {
  set_time_limit(120s)
  tab = open_shop(Shop { products: near_twins()[..6], budget: 50_000.00 })
  tab.focus("Middle point")
  tab.key_down("right")
  expect tab.count(css(".unsettled")) == 0
  for _ in 0..3 { tab.key_repeat("right") }
  expect tab.count(css(".unsettled")) == 1
  tab.key_up("right")
  expect tab.count(css(".unsettled")) == 0
}

test "each repeat of a held arrow key is a step to undo, and Ctrl or Alt with it moves nothing" {
  tab = open_tab("/")
  enter(tab, "Budget", "2,000")
  tab.focus("Middle point")
  tab.key_down("right")
  for _ in 0..9 { tab.key_repeat("right") }
  tab.key_up("right")
  expect guesses(tab) == "20 70 130 200 300" and orders(tab) == "132 11 3"
  for key in ["ctrl+z", "ctrl+right", "alt+right"] {
    tab.press(key)
    expect guesses(tab) == "20 70 129 200 300" and orders(tab) == "127 14 3"
    expect tab.is_focused("Middle point")
  }
}

test "a held key that changes nothing leaves the full search's orders alone" {
  set_time_limit(120s)
  tab = open_shop(Shop { products: near_twins()[..6], budget: 50_000.00 })
  tab.focus("Middle point")
  for _ in 0..4 { tab.press("right") }  // A quick search wouldn't settle this shop.
  tab.focus(css("#cost .plot"))
  tab.key_down("right")
  for _ in 0..3 { tab.key_repeat("right") }
  expect tab.count(css(".probing")) == 3 and tab.count(css(".unsettled")) == 0
}
