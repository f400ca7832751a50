import test_tabs { css, open_tab, role, wait }
import ../reading { guesses }
import ../steps { enter, save_unheard }

with test_tabs

test "each product keeps its own sketch, through a reload" {
  tab = open_tab("/")
  tab.click("New product")
  expect tab.is_focused("Product name")
  enter(tab, "Product name", "Candles")
  enter(tab, "Middle", "61")
  tab.reload()
  expect tab.texts(role(:tab)) == ["Wreaths", "Sleds", "Gift hampers", "Candles"]
  expect guesses(tab) == "0 25 61 75 100"
  tab.click(role(:tab, "Wreaths"))
  expect guesses(tab) == "20 70 120 200 300"
}

test "a guess that's left half typed goes to the product that it was typed for" {
  tab = open_tab("/")
  tab.type("Middle", "99")
  tab.click(role(:tab, "Gift hampers"))
  expect guesses(tab) == "0 4 9 16 25"
  tab.click(role(:tab, "Wreaths"))
  expect guesses(tab) == "20 70 99 200 300"
}

test "Undo and Redo go to the product that they change" {
  tab = open_tab("/")
  expect tab.is_disabled("Undo") and tab.is_disabled("Redo")
  enter(tab, "High", "250")
  tab.click(role(:tab, "Sleds"))
  tab.press("ctrl+z")
  expect guesses(tab) == "20 70 120 200 300"
  tab.click(role(:tab, "Sleds"))
  if each(true, false) { tab.click("Redo") } else { tab.press("ctrl+shift+z") }
  expect guesses(tab) == "20 70 120 250 300"
}

test "a removed product can be brought back, and the last can't be removed" {
  tab = open_tab("/")
  tab.click("Remove this product")
  tab.click("Remove this product")
  expect tab.texts(role(:tab)) == ["Gift hampers"] and tab.is_disabled("Remove this product")
  tab.click("Undo")
  expect tab.texts(role(:tab)) == ["Sleds", "Gift hampers"] and tab.value("Product name") == "Sleds"
}

test "a double click removes just one product" {
  tab = open_tab("/")
  tab.double_click("Remove this product")
  expect tab.texts(role(:tab)) == ["Sleds", "Gift hampers"]
}

test "an edit to a product that another tab has removed doesn't go to a new one" {
  (tab, other) = (open_tab("/"), open_tab("/", browser: "other"))
  for it in [tab, other] { it.click(role(:tab, "Gift hampers")) }
  other.click("Remove this product")
  other.click("New product")
  enter(other, "Product name", "Candles")
  save_unheard(tab, other.stored(:local, "shop"))
  enter(tab, "Most", "30")
  tab.click(role(:tab, "Candles"))
  expect guesses(tab) == "0 25 50 75 100"
}

test "whatever is removed or undone, a new product is never taken for one that another tab had open" {
  (tab, other) = (open_tab("/"), open_tab("/"))
  tab.click("New product")
  enter(tab, "Product name", "Hats")
  other.click(role(:tab, each("Gift hampers", "Hats")))
  for _ in 0..2 {
    wait(1s)
    tab.click(css("[role=tab]:last-child"))
    tab.click(each("Remove this product", "Undo"))
  }

  tab.click("New product")
  enter(tab, "Product name", "Candles")
  expect other.is_visible(role(:tab, "Candles")) and other.value("Product name") != "Candles"
}
