// Going straight from typing to a click or a drag.
import test_tabs { BrowserTab, css, open_tab, role, wait }

with test_tabs

// Measuring the page moves the test to Chromium. In the simulated browser, nothing would move.
fn open_window(width: Int = 1280, height: Int = 900) -> BrowserTab {
  tab = open_tab("/")
  tab.resize(width, height)
  _ = tab.bounding_box(css("html"))
  tab
}

// As a person's does, it stays where it was pressed, whatever moves meanwhile.
fn click_slowly(tab: BrowserTab, target: Str) {
  tab.hover(target)
  tab.pointer_down()
  wait(100ms)
  tab.pointer_up()
}

test "the orders are copied, though what she typed moves the button" {
  (width, height) = each((1920, 1080), (1280, 1400))
  tab = open_window(width, height)
  tab.click("Copy the orders")
  wait(10s)
  tab.type(role(:field, "On hand"), "30")
  tab.scroll_by(css("h1"), 0.0, 2000.0)
  click_slowly(tab, "Copy the orders")
  expect tab.copied() == "Wreaths: 120\nSleds: 39\nGift hampers: 8"
  expect tab.has_text(css(".toasts"), "Copied your orders.")
}

test "a tab opens, though a long name moves it" {
  tab = open_window()
  tab.type("Product name", "Hand-made door wreaths")
  click_slowly(tab, role(:tab, "Sleds"))
  expect tab.texts(role(:tab))[0] == "Hand-made door wreaths"
    and tab.value("Product name") == "Sleds"
}

test "a product is added, though a long name moves the button" {
  tab = open_window()
  tab.click("New product")
  tab.type("Product name", "Hand-dipped beeswax candles")
  click_slowly(tab, "New product")
  expect tab.texts(role(:tab))[3..] == ["Hand-dipped beeswax candles", "Unnamed"]
  expect tab.is_focused("Product name")
}
