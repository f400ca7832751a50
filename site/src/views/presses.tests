// Going straight from typing to a click or a drag.
import json
import test_tabs { BrowserTab, css, open_blank_tab, open_tab, role, wait }
import ../pointing { drag_from, on_curve, swipe_to, touch }
import ../reading { added, guesses, orders }
import ../rules/curve { Curve }
import ../rules/shop { Shop }
import ../steps { enter, start_over_with_sleds }

with test_tabs

// Measuring the page moves the test to Chromium. In the simulated browser, nothing would move.
fn open_window(width: Int = 1280, height: Int = 900) -> BrowserTab {
  tab = open_tab("/")
  tab.resize(width, height)
  _ = tab.bounding_box(css("html"))
  tab
}

// As a person's does, it stays where it was pressed, whatever moves meanwhile.
fn click_slowly(tab: BrowserTab, target: Str) {
  tab.hover(target)
  tab.pointer_down()
  wait(100ms)
  tab.pointer_up()
}

test "the orders are copied, though what she typed moves the button" {
  (width, height) = each((1920, 1080), (1280, 1400))
  tab = open_window(width, height)
  tab.click("Copy the orders")
  wait(10s)
  tab.type(role(:field, "On hand"), "30")
  tab.scroll_by(css("h1"), 0.0, 2000.0)
  click_slowly(tab, "Copy the orders")
  expect tab.copied() == "Wreaths: 120\nSleds: 39\nGift hampers: 8"
  expect tab.has_text(css(".toasts"), "Copied your orders.")
}

test "a tab opens, though a long name moves it" {
  tab = open_window()
  tab.type("Product name", "Hand-made door wreaths")
  click_slowly(tab, role(:tab, "Sleds"))
  expect tab.texts(role(:tab))[0] == "Hand-made door wreaths"
    and tab.value("Product name") == "Sleds"
}

test "a product is added, though a long name moves the button" {
  tab = open_window()
  tab.click("New product")
  tab.type("Product name", "Hand-dipped beeswax candles")
  click_slowly(tab, "New product")
  expect tab.texts(role(:tab))[3..] == ["Hand-dipped beeswax candles", "Unnamed"]
  expect tab.is_focused("Product name")
}

test "what she's typing is saved before Redo or Undo, so one has nothing to do and one takes it back" {
  tab = open_window()
  enter(tab, "High", "250")
  tab.click("Undo")
  tab.type("Middle", "130")
  click_slowly(tab, "Redo")
  expect guesses(tab) == "20 70 130 200 300" and tab.is_disabled("Redo")
  tab.type("Low", "60")
  click_slowly(tab, "Undo")
  expect guesses(tab) == "20 70 130 200 300"
  tab.click("Redo")
  expect guesses(tab) == "20 60 130 200 300"
}

table Entry | field: Str                 | text: Str {
  name      | "Product name"             | "Hand-painted wooden sleds with red ropes"
  on_hand   | "On hand"                  | "30"
  percent   | "Percent of added point 1" | "95"
  most      | "Most"                     | "400"
  nonsense  | "Middle"                   | "lots"
}

// The browser can't scroll this to make up for a shift, and a long name wraps the row of tabs.
fn open_tall() -> BrowserTab { open_window(740, 2400) }

fn start_typing(tab: BrowserTab, entry: Entry) {
  tab.set_clipboard("")
  start_over_with_sleds(tab)
  tab.type(role(:field, entry.field), entry.text)
}

// All that she could notice, then and after an Undo.
fn outcome(tab: BrowserTab) -> List<Text> {
  tab.hover(css("h1"))
  focused = if tab.count(css(":focus")) == 1 { tab.name_of(css(":focus")) } else { "" }
  seen: List<Text> = [tab.screen(), tab.copied() else "", focused]
  if tab.is_enabled("Undo") { tab.click("Undo") }
  seen + [tab.screen()]
}

fn acts_as_after_enter(tab: BrowserTab, entry: Entry, control: Str) {
  start_typing(tab, entry)
  tab.press("enter")
  tab.click(control)
  expected = outcome(tab)
  for is_touch in [false, true] {
    start_typing(tab, entry)
    if is_touch { tab.tap(control) } else { click_slowly(tab, control) }
    expect (control, is_touch, outcome(tab)) == (control, is_touch, expected)
  }
}

test "a click or a tap on any kind of control does what it would after Enter, though all have moved" {
  set_time_limit(5m)
  tab = open_tall()
  for control in [
    role(:tab, "Gift hampers"),
    role(:button, "New product"),
    role(:button, "Undo"),
    role(:button, "Remove this product"),
    role(:button, "Add a point"),
    role(:button, "Remove added point 2"),
    role(:button, "Near or far"),
    css(".ticket.second"),
    css("summary"),
    css("label small", text: "The profit you'd have made"),
    role(:field, "Budget"),
    role(:button, "Copy the orders"),
  ] {
    acts_as_after_enter(tab, :name, control)
  }
}

test "so it does if her entry adds a column, changes the points or is refused" {
  set_time_limit(120s)
  tab = open_window(1280, 1600)
  acts_as_after_enter(tab, :on_hand, css("th button", text: "Order"))
  acts_as_after_enter(tab, :percent, role(:button, "Add a point"))
  acts_as_after_enter(tab, :nonsense, role(:button, "Copy the orders"))
}

test "what she typed for an added point is kept, though she next presses the curve below it" {
  tab = open_window()
  (field, text, upper) = each(("Quantity", "180", "70% 180"), ("Percent", "75", "75% 149"))
  drag_from(tab, on_curve(tab, 70), 0.0)
  tab.type("{field} of added point 1", text)
  drag_from(tab, on_curve(tab, 30), 0.0)
  expect added(tab).size == 2 and added(tab)[0].starts_with("30% ") and added(tab)[1] == upper
  if field == "Quantity" { expect orders(tab) == "180 39 8" }
  tab.click("Undo")
  expect added(tab) == [upper]
}

test "it's kept if she scrolls with a finger that starts on the curve" {
  tab = open_blank_tab()
  tab.add_touch_screen()
  tab.resize(390, 800)
  tab.visit("/")
  tab.tap(role(:tab, "Sleds"))
  tab.type("Quantity of added point 1", "40")
  spot = on_curve(tab, 22)
  touch(tab, spot)
  swipe_to(tab, spot, down: -150.0)
  tab.finger_up()
  expect added(tab) == ["35% 40", "65% 104"]
  swiped = orders(tab)
  tab.tap("Undo")
  expect added(tab) == ["35% 28", "65% 104"]
  enter(tab, "Quantity of added point 1", "40")
  expect orders(tab) == swiped
}

test "her first drag after typing a name moves its point" {
  tab = open_window()
  tab.click("New product")
  tab.type("Product name", "Candles")
  drag_from(tab, on_curve(tab, 50), 60.0)
  expect guesses(tab) == "0 25 61 75 100" and tab.texts(role(:tab)).last() == "Candles"
  tab.click("Undo")
  expect guesses(tab) == "0 25 50 75 100" and tab.texts(role(:tab)).last() == "Candles"
}

test "so does her first drag after typing a cost" {
  tab = open_window()
  tab.type("Each leftover", "12")
  drag_from(tab, on_curve(tab, 50), 60.0)
  expect tab.value("Each leftover") == "12.00" and guesses(tab) == "20 70 152 200 300"
}

// The entries move the chart, change its scale, and reorder its points.
test "a drag of a point, by mouse or by touch, does what it would after Enter" {
  set_time_limit(5m)
  tab = open_tall()
  for entry in Entry.all {
    for percent in [35, 50] {
      start_typing(tab, entry)
      tab.press("enter")
      typed = if (entry, percent) == (:percent, 35) { 95 } else { percent }
      drag_from(tab, on_curve(tab, typed), 30.0)
      expected = outcome(tab)
      for is_touch in [false, true] {
        start_typing(tab, entry)
        drag_from(tab, on_curve(tab, percent), 30.0, is_touch)
        expect (entry, percent, is_touch, outcome(tab)) == (entry, percent, is_touch, expected)
      }
    }
  }
}

test "a press on the curve adds a point at the percent that she pressed, as its own step" {
  set_time_limit(5m)
  tab = open_tall()
  for entry in Entry.all {
    start_typing(tab, entry)
    tab.press("enter")
    entered = tab.stored(:local, "shop") else json.encode(Shop.example())
    curve = Curve(json.decode<Shop>(entered).products[1].sketch)
    for is_touch in [false, true] {
      start_typing(tab, entry)
      drag_from(tab, on_curve(tab, 75), 0.0, is_touch)
      expect added(tab).has("75% {curve.nearest_to(750_000)}") and added(tab).size == 3
      expect tab.has_text(css(".toasts"), "isn't valid") == (entry == :nonsense)
      tab.click("Undo")
      expect tab.stored(:local, "shop") == entered
    }
  }
}
