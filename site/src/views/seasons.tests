import test_tabs { css, open_tab, role, wait }
import ../steps { enter_costs, enter_on_hand, open_flat }

with test_tabs

test "the seasons of a flat curve want 3, 8, 13 and so on, and each bar is as tall as its miss" {
  tab = open_flat()
  enter_costs(tab, "27", "73")
  expect tab.texts(css(".key span")) == ["Leftovers in 14", "Missed sales in 5"]
  expect [1, 15, 20].map(n => tab.name_of(css(".season:nth-child({n})"))) == [
    "People want 3, so you have 70 left over",
    "People want 73, just what you ordered",
    "People want 98, so you miss 25 sales",
  ]

  bars = tab.bounding_boxes(css(".season .bar"))
  expect (bars[0].height / bars[19].height - 70.0 / 25.0).abs() < 0.01
  expect (bars[0].y + bars[0].height - bars[19].y).abs() < 0.1
}

test "the keyboard can find out what happens in a season" {
  tab = open_flat()
  enter_costs(tab, "27", "73")
  for _ in 0..3 { tab.press("tab") }  // What's on hand and the supplier's terms come first.
  wait(1s)
  expect tab.texts(role(:tooltip)) == ["People want 3, so you have 70 left over"]
}

test "the seasons are about what's on hand together with the order" {
  tab = open_flat()
  enter_costs(tab, "27", "73")
  enter_on_hand(tab, "20")
  expect tab.is_visible("Your stock of 73, in 20 equally likely seasons")
  expect [1, 15, 20].map(n => tab.name_of(css(".season:nth-child({n})"))) == [
    "People want 3, so you have 70 left over",
    "People want 73, just what you have",
    "People want 98, so you miss 25 sales",
  ]
}

test "more on hand than the ideal leaves some over in more seasons" {
  tab = open_tab("/")
  enter_on_hand(tab, "200")
  expect tab.texts(css(".key span")) == ["Leftovers in 18", "Missed sales in 2"]
}
