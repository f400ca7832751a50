// How her guesses shape the curve, as it's read on its chart and in the order that follows from it.
import test_tabs { BrowserTab, css, open_tab }
import ../reading { guesses, orders }
import ../steps { enter, enter_costs, enter_guesses, open_flat }

with test_tabs

fn orders_from(tab: BrowserTab, fewest: Int, most: Int) -> Bool {
  tab.texts(css(".order strong"))[0].to_int() is some(order) and fewest <= order <= most
}

test "a High that's next to Most doesn't pull the order up to it" {
  tab = open_tab("/")
  enter(tab, "High", "300")
  expect guesses(tab) == "20 70 120 300 301" and orders_from(tab, 165, 255)

  // The axis runs from 0 to 350, in steps of 50.
  tab.press_in(css("#curve .plot"), "home")
  for _ in 0..4 { tab.press("pageup") }
  reading = tab.texts(css("#curve .reading"))[0].strip_prefix("200 or fewer: ")
  expect reading?.cut('%').0.to_float() is some(percent) and percent >= 57.7

  tab.click("Undo")
  expect orders(tab) == "150 39 8"
  expect tab.texts(css("tbody td:last-child")) == ["$566.82", "$558.19", "$159.78"]
}

test "nor do other guesses that are next to each other pull the order toward them" {
  (quantities, leftover, missed, fewest, most) = each(
    ([0, 0, 150, 300, 500], "10", "5", 50, 125),
    ([20, 70, 250, 251, 300], "21", "9", 115, 205),
  )
  tab = open_tab("/")
  enter_guesses(tab, quantities)
  enter_costs(tab, leftover, missed)
  expect orders_from(tab, fewest, most)
}

test "guesses in a straight line, at equal costs, order the middle one" {
  tab = open_flat()
  enter_costs(tab, "5", "5")
  expect orders_from(tab, 50, 50) and tab.texts(css(".outcome dd")).last() == "$125.00"
}
