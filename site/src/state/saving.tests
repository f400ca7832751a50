import test_tabs { css, open_tab, role }
import ../reading { guesses, on_hand, orders }
import ../steps { change_unheard, enter, open_saved, open_sleds, save_unheard, terms }

with test_tabs

test "two tabs keep each other's work, and neither can undo the other's" {
  (first, second) = (open_tab("/"), open_tab("/"))
  second.click(role(:tab, "Gift hampers"))
  enter(first, "Low", "60")
  enter(second, "Most", "30")
  expect guesses(first) == "20 60 120 200 300" and first.is_disabled("Undo")
  first.click(role(:tab, "Gift hampers"))
  expect guesses(first) == "0 4 9 16 30"
}

test "a change that a sleeping tab never heard of isn't overwritten" {
  tab = open_tab("/")
  enter(tab, "Low", "60")
  change_unheard(tab, "Sleds", "Skis")
  if each(true, false) { enter(tab, "Low", "65") } else { tab.click("Undo") }
  expect tab.texts(role(:tab)) == ["Wreaths", "Skis", "Gift hampers"]
}

test "a tab that wakes shows, and copies, the orders that another saved while it slept" {
  (tab, other) = (open_tab("/"), open_tab("/", browser: "other"))
  tab.hide()
  enter(other, "Each leftover", "0")
  save_unheard(tab, other.stored(:local, "shop"))
  tab.show()
  expect tab.texts(css(".order")) == ["Order 300"]
  tab.click("Copy the orders")
  expect tab.copied() == "Wreaths: 300\nSleds: 39\nGift hampers: 8"
}

// A product's fields as the first version of the page saved them, so they're written out by hand.
const holly = `"id":1,"name":"Holly","sketch":{"points":[{"percent":0,"at_most":19},`
  + `{"percent":10,"at_most":70},{"percent":50,"at_most":120},{"percent":90,"at_most":200},`
  + `{"percent":100,"at_most":300}]},"costs":{"leftover":9.00,"missed":21.00},"accepted":[]`

test "a shop that was saved before there were terms opens with the orders that it had" {
  tab = open_saved(`{"products":[{` + holly + `}]}`)
  expect tab.value("Product name") == "Holly" and orders(tab) == "150"
  expect tab.value("Budget") == "" and terms(tab) == ["", "1", "0"]
}

test "a shop that was saved before she could have any on hand opens with the orders that it had" {
  rest = `,"terms":{"price":12.00,"per_case":24,"minimum":0}}],"budget":1500.00}`
  tab = open_saved(`{"products":[{` + holly + rest)
  expect tab.value("Product name") == "Holly" and on_hand(tab) == "0" and orders(tab) == "120"
}

test "saved text that can't be read gives way to the examples" {
  tab = open_saved(each("nonsense", `{"products":[]}`))
  expect guesses(tab) == "20 70 120 200 300"
}

test "she's told when what she saved can't be read" {
  tab = open_saved("nonsense")
  expect tab.has_text(css("main"), "Your saved products couldn't be read")
}

test "text that can't be read is left alone until her first change, which sets it aside" {
  tab = open_saved("nonsense")
  expect tab.stored(:local, "shop") == "nonsense" and tab.stored(:local, "shop.unread") is none
  expect tab.has_text(css("main"), "couldn't be read")
  enter(tab, "Low", "60")
  expect tab.stored(:local, "shop.unread") == "nonsense"
  expect not tab.has_text(css("main"), "couldn't be read")
  tab.reload()
  expect guesses(tab) == "20 60 120 200 300"
}

test "she can go on working when the browser has no room to save" {
  tab = open_tab("/")
  tab.set_storage_full(true)
  tab.click(role(:tab, "Gift hampers"))
  enter(tab, "Low", "6")
  enter(tab, "High", "20")
  expect guesses(tab) == "0 6 9 20 25"
}

test "a reload doesn't drop a name that she has typed without asking" {
  tab = open_tab("/")
  tab.type("Product name", "Candles")
  tab.reload()
  expect tab.browser_messages() == ["Leave site?"]
}

test "the browser asks before she leaves just when a field shows what a reload would lose" {
  set_time_limit(120s)
  tab = open_sleds()
  (key, is_full) = (each("home", "enter", "tab"), each(false, true))
  enter(tab, "Most", "180")
  for field in [
    "Product name",
    "Middle",
    "Percent of added point 1",
    "Quantity of added point 2",
    "Each leftover",
  ] {
    asked = tab.browser_messages().size
    text = if field == "Quantity of added point 2" { "99" } else { "40" }
    tab.set_storage_full(is_full)
    tab.type(field, text)
    tab.press(key)
    tab.hide()
    tab.show()
    expect tab.value(field).starts_with(text)
    tab.reload()
    expect (tab.browser_messages().size > asked) != tab.value(field).starts_with(text)
  }
}

test "Undo still reaches a removed product after a thousand presses of the arrow keys" {
  set_time_limit(5m)
  tab = open_tab("/")
  for _ in 0..2 { tab.click("Remove this product") }
  tab.focus("Middle point")
  for _ in 0..500 {
    tab.press("right")
    tab.press("left")
  }

  for _ in 0..1002 { tab.press("ctrl+z") }
  expect tab.texts(role(:tab)) == ["Wreaths", "Sleds", "Gift hampers"]
}
