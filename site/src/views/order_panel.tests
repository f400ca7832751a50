import test_tabs { css, open_tab }
import ../reading { enter, enter_costs, enter_guesses, open_flat }

with test_tabs

test "the order and its outcome are as worked out by hand" {
  tab = open_flat()
  enter_costs(tab, "1.50", "3")
  expect tab.texts(css(".order")) == ["Order 67"]
  expect tab.has_text(css(".reason"), "should reach 66.7%. This is where your curve gets there.")

  // The leftovers are (1 + … + 66) / 100 = 22.11, and the missed sales (1 + … + 33) / 100 = 5.61.
  expect tab.texts(css(".outcome dd")) == ["33%", "22.1", "5.6", "$50.00"]
}

// In millionths of a cent, this cost is past what JavaScript's own numbers hold exactly.
test "the largest quantities and costs are as worked out by hand" {
  tab = open_tab("/")
  enter_costs(tab, "99999.99", "33333.33")
  enter_guesses(tab, [1, 10_000, 50_000, 90_000, 100_000])
  expect tab.texts(css(".order")) == ["Order 25,000"]
  expect tab.has_text(css(".reason"), "a tie goes to the smaller order")

  // The leftovers are (1 + … + 24,999) / 100,000 = 3,124.875, and the missed sales
  // (1 + … + 75,000) / 100,000 = 28,125.375. Together they cost as much as 37,500 missed sales.
  expect tab.texts(css(".outcome dd")) == ["75%", "3,124.9", "28,125.4", "$1,249,999,875.00"]
}

test "equal costs tie, so the order follows the middle guess, and the page says why" {
  tab = open_flat()
  enter_costs(tab, "4", "4")
  enter(tab, "Middle", "37")
  expect tab.texts(css(".order")) == ["Order 37"]
  expect tab.has_text(css(".reason"), "a tie goes to the smaller order")
}

test "a mistake that's free is explained" {
  (leftover, missed, order, reason) = each(
    ("0", "2", "Order 100", "Leftovers cost you nothing"),
    ("2", "0", "Order 0", "A missed sale costs you nothing"),
    ("0", "0", "Order 0", "every order ties"),
  )
  tab = open_flat()
  enter_costs(tab, leftover, missed)
  expect tab.texts(css(".order")) == [order] and tab.has_text(css(".reason"), reason)
}

test "a cost that isn't an amount changes nothing" {
  tab = open_flat()
  enter(tab, "Each leftover", each("", "-1", "cheap", "100000.01"))
  tab.focus("Low")
  expect tab.value("Each leftover") == "9.00" and tab.texts(css(".order")) == ["Order 70"]
}
