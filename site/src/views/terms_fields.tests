import test_tabs { css, open_tab, role }
import ../reading { guesses, orders }
import ../steps { enter_costs, enter_term, open_flat, terms }

with test_tabs

test "the examples are priced, a new product isn't, and the terms start folded away" {
  tab = open_tab("/")
  expect not tab.is_visible("Items per case")
  expect tab.texts(css("summary")) == ["Supplier's terms $12.00 each"]
  expect terms(tab) == ["12.00", "1", "0"] and orders(tab) == "150 39 8"
  tab.click("New product")
  expect tab.is_visible("Items per case") and terms(tab) == ["", "1", "0"]
}

test "with cases of 24, the whole page is about an order of 144" {
  tab = open_tab("/")
  bet = tab.texts(css(".ticket"))
  enter_term(tab, "Items per case", "24")
  expect tab.texts(css(".order, .stock-dot")) == ["Order 144", "Order 144"]
    and orders(tab) == "144 39 8"
  expect tab.texts(css(".outcome dd")) == ["33.1%", "29.6", "14.4", "$569.70"]
  expect tab.texts(css(".reason"))
    == ["The ideal is 150, but it comes in cases of 24. This order's expected cost is $2.89 more."]
  expect tab.attribute(css("#season-0"), "aria-label") == "People want 46, so you have 98 left over"
  enter_term(tab, "Minimum order", "170")
  expect tab.texts(css(".order")) == ["Order 192"]
  expect tab.has_text(css(".reason"), "it comes in cases of 24 and the minimum order is 170.")
  expect tab.texts(css("summary")) == ["Supplier's terms $12.00 each, cases of 24, at least 170"]
  expect guesses(tab) == "20 70 120 200 300" and bet.size == 2 and tab.texts(css(".ticket")) == bet
}

test "a minimum is met, or else nothing is ordered" {
  tab = open_tab("/")
  tab.click(role(:tab, "Gift hampers"))
  enter_term(tab, "Minimum order", "15")
  expect tab.texts(css(".order")) == ["Order 15"]
  enter_term(tab, "Minimum order", "16")
  expect tab.texts(css(".order")) == ["Order 0"]
  expect tab.has_text(css(".reason"), "The ideal is 8, but the minimum order is 16.")
}

test "nothing and one case may tie, and then the order is nothing" {
  tab = open_flat()
  enter_costs(tab, "5", "5")
  enter_term(tab, "Items per case", "100")
  expect tab.texts(css(".order")) == ["Order 100"]
  enter_term(tab, "Items per case", "101")
  expect tab.texts(css(".order")) == ["Order 0"] and tab.texts(css(".outcome dd"))[3] == "$252.50"
}

test "the terms are saved, shared and undone, and leave her costs alone" {
  (tab, other) = (open_tab("/"), open_tab("/"))
  enter_term(tab, "Price each", "$2,100")
  enter_term(tab, "Items per case", "24")
  enter_term(tab, "Minimum order", "1,000")
  expect terms(other) == ["2100.00", "24", "1000"]
  tab.click("Undo")
  enter_term(tab, "Price each", "")
  tab.reload()
  expect terms(tab) == ["", "24", "0"]
  expect [tab.value("Each leftover"), tab.value("Each missed sale")] == ["9.00", "21.00"]
}

test "a term that's refused says what it takes" {
  (field, typed, wanted) = each(
    ("Items per case", "0", "a whole number from 1 to 100,000."),
    ("Items per case", "", "a whole number from 1 to 100,000."),
    ("Minimum order", "100001", "a whole number from 0 to 100,000."),
    ("Price each", "100000.01", "an amount from $0 to $100,000,"),
  )
  tab = open_tab("/")
  enter_term(tab, field, typed)
  expect tab.has_text(css(".toasts"), "Enter {wanted}") and terms(tab) == ["12.00", "1", "0"]
}
