import test_tabs { css, open_tab, role }
import ../reading { guesses, on_hand }
import ../steps { enter, enter_costs, enter_guesses, enter_on_hand, enter_term, open_flat }

with test_tabs

test "the order and its outcome are as worked out by hand" {
  tab = open_flat()
  enter_costs(tab, "1.50", "3")
  expect tab.texts(css(".order")) == ["Order 67"]
  expect tab.has_text(css(".reason"), "should reach 66.7%. This is where your curve gets there.")

  // The leftovers are (1 + … + 66) / 100 = 22.11, and the missed sales (1 + … + 33) / 100 = 5.61.
  expect tab.texts(css(".outcome dd")) == ["33%", "22.1", "5.6", "$50.00"]
}

// In millionths of a cent, this cost is past what JavaScript's own numbers hold exactly.
test "the largest quantities and costs are as worked out by hand" {
  tab = open_tab("/")
  enter_costs(tab, "99999.99", "33333.33")
  enter_guesses(tab, [1, 10_000, 50_000, 90_000, 100_000])
  expect tab.texts(css(".order")) == ["Order 25,000"]
  expect tab.has_text(css(".reason"), "a tie goes to the smaller order")

  // The leftovers are (1 + … + 24,999) / 100,000 = 3,124.875, and the missed sales
  // (1 + … + 75,000) / 100,000 = 28,125.375. Together they cost as much as 37,500 missed sales.
  expect tab.texts(css(".outcome dd")) == ["75%", "3,124.9", "28,125.4", "$1,249,999,875.00"]
}

test "equal costs tie, so the order follows the middle guess, and the page says why" {
  tab = open_flat()
  enter_costs(tab, "4", "4")
  enter(tab, "Middle", "37")
  expect tab.texts(css(".order")) == ["Order 37"]
  expect tab.has_text(css(".reason"), "a tie goes to the smaller order")
}

test "a mistake that's free is explained" {
  (leftover, missed, order, reason) = each(
    ("0", "2", "Order 100", "Leftovers cost you nothing"),
    ("2", "0", "Order 0", "A missed sale costs you nothing"),
    ("0", "0", "Order 0", "every order ties"),
  )
  tab = open_flat()
  enter_costs(tab, leftover, missed)
  expect tab.texts(css(".order")) == [order] and tab.has_text(css(".reason"), reason)
}

test "a cost that isn't an amount changes nothing" {
  tab = open_flat()
  enter(tab, "Each leftover", each("", "-1", "cheap", "100000.01"))
  tab.focus("Low")
  expect tab.value("Each leftover") == "9.00" and tab.texts(css(".order")) == ["Order 70"]
}

test "what's on hand comes off the order, and the figures are about her whole stock" {
  (had, order, figures) = each(
    ("30", "120", "29.6% 33.7 12.5 $566.82"),
    ("149", "1", "29.6% 33.7 12.5 $566.82"),
    ("150", "0", "29.6% 33.7 12.5 $566.82"),
    ("200", "0", "10% 74.4 3.2 $735.60"),
  )
  tab = open_tab("/")
  bet = tab.texts(css(".ticket"))
  enter_on_hand(tab, had)
  expect tab.texts(css(".order")) == ["Order {order}"]
  expect tab.texts(css(".outcome dd")).join(" ") == figures
  expect guesses(tab) == "20 70 120 200 300" and bet.size == 2 and tab.texts(css(".ticket")) == bet
  tab.click("Undo")
  expect tab.texts(css(".order")) == ["Order 150"] and on_hand(tab) == "0"
}

test "the reason gives the ideal and what she has, and what it costs to have more" {
  tab = open_tab("/")
  for had in ["30", "150"] {
    enter_on_hand(tab, had)
    expect tab.texts(css(".reason")) == [
      "The ideal stock is 150, and you have {had}. At these costs, your chance of having enough"
        + " should reach 70%. The ideal is where your curve gets there.",
    ]
  }

  enter_on_hand(tab, "200")
  if each(false, true) { enter_term(tab, "Items per case", "24") }
  expect tab.texts(css(".reason")) == [
    "The ideal stock is 150, but you already have 200."
      + " Your expected cost is $168.79 more than the ideal's.",
  ]
}

test "the reason names what's in the way of the rest" {
  tab = open_tab("/")
  enter_on_hand(tab, "30")
  enter_term(tab, "Items per case", "24")
  expect tab.texts(css(".order")) == ["Order 120"] and not tab.has_text(css(".reason"), "cases")
  enter_term(tab, "Items per case", "38")
  expect tab.texts(css(".order")) == ["Order 114"]
  expect tab.texts(css(".reason")) == [
    "The ideal stock is 150, and you have 30. That calls for 120 more, but it comes in cases of 38."
      + " This order's expected cost is $2.89 more.",
  ]
}

test "she may have more on hand than her most" {
  tab = open_tab("/")
  tab.click(role(:tab, "Gift hampers"))
  enter_on_hand(tab, "40")
  expect tab.texts(css(".order")) == ["Order 0"]
  expect tab.texts(css(".outcome dd")) == ["0%", "29.9", "0", "$1,795.78"]
  tab.click("New product")
  expect on_hand(tab) == "0"
}

test "On hand takes a whole number up to 100,000, and says so if it's given anything else" {
  tab = open_tab("/")
  enter_on_hand(tab, "1,000")
  expect on_hand(tab) == "1000"
  enter_on_hand(tab, "100,000")
  expect tab.texts(css(".order")) == ["Order 0"]
  expect tab.texts(css(".outcome dd"))[3] == "$898,840.76"
  typed = each("-1", "2.5", "100,001")
  enter_on_hand(tab, typed)
  refusal = "On hand: “{typed}” isn't valid. Enter a whole number from 0 to 100,000."
  expect tab.has_text(css(".toasts"), refusal) and on_hand(tab) == "100000"
}

test "the largest stock and costs are as worked out by hand" {
  tab = open_tab("/")
  enter_guesses(tab, [99_997, 99_997, 99_998, 99_999, 100_000])
  enter_costs(tab, "0", "100000")
  enter_term(tab, "Items per case", "100000")
  enter_on_hand(tab, "99999")
  expect tab.texts(css(".order")) == ["Order 100,000"]
  expect tab.is_visible("Your stock of 199,999, in 20 equally likely seasons")
  tab.press_in(css("#cost .plot"), "end")
  expect tab.has_text(css("#cost"), "Ordering 100,001: $0.00 on average")

  // With 99,999, she misses a sale in one season out of ten. The leftovers are 0.1 × 2 + 0.4 × 1.
  enter(tab, "Each leftover", "100000")
  expect tab.texts(css(".order")) == ["Order 0"]
  expect tab.texts(css(".outcome dd")) == ["10%", "0.6", "0.1", "$70,000.00"]
}
