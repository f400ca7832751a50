import json
import test_tabs { BrowserTab, css, open_tab, wait }
import ../reading { added, guesses }
import ../rules/shop { Shop }
import ../rules/sketch { Sketch }
import ../steps { change_unheard, enter, open_sleds }

with test_tabs

test "a typed percent passes her guesses, and moves none of them" {
  tab = open_tab("/")
  tab.click("Add a point")
  expect added(tab) == ["30% 98"]
  tab.type("Percent of added point 1", "95")
  tab.press("tab")
  expect added(tab) == ["95% 226"]
  for key in ["2", "5", "0", "enter"] { tab.press(key) }
  expect added(tab) == ["95% 250"] and guesses(tab) == "20 70 120 200 300"
  expect tab.texts(css(".order")) == ["Order 148"]
  for _ in 0..2 { tab.click("Undo") }
  expect added(tab) == ["30% 98"]
}

test "every typed percent is taken exactly or refused with a reason, and moves no other point" {
  set_time_limit(5m)
  (tab, row) = (open_sleds(), each(0, 1))
  enter(tab, "High", "105")  // That leaves no free quantity between 65% and 90%.
  (before, handles) = (added(tab), tab.texts(css(".handle")))
  for percent in 0..=100 {
    enter(tab, "Percent of added point {row + 1}", "{percent}")
    if before[row].starts_with("{percent}%") {
      expect added(tab) == before and tab.texts(css(".toasts")) == [""]
    } else if percent is 0 | 10 | 35 | 50 | 65 | 90 | 100 {
      expect tab.has_text(css(".toasts"), "is taken")
      wait(6s)
    } else if row == 0 and 65 < percent < 90 {
      expect tab.has_text(css(".toasts"), "no room for a point")
      wait(6s)
    } else {
      expect tab.texts(css(".handle")).filter(it => not it.starts_with("{percent}%"))
        == handles.filter(it => it != before[row])
      expect added(tab).any(it => it.starts_with("{percent}%"))
      expect tab.texts(css(".toasts")) == [""]
      tab.click("Undo")
    }

    expect added(tab) == before and tab.texts(css(".handle")) == handles
  }
}

test "a taken percent is refused, and then one between its neighbors keeps its quantity" {
  tab = open_sleds()
  taken = each(50, 65, 0, 100)
  enter(tab, "Percent of added point 1", "{taken}")
  expect added(tab) == ["35% 28", "65% 104"] and tab.is_disabled("Undo")
  expect tab.has_text(css(".toasts"), "{taken}% is taken by another point.")
  enter(tab, "Percent of added point 1", "40")
  expect added(tab) == ["40% 28", "65% 104"]
}

test "a percent is refused if its new neighbors have no free quantity" {
  tab = open_tab("/")
  tab.click("Add a point")
  enter(tab, "Most", "201")
  tab.type("Percent of added point 1", "95")
  tab.press(each("tab", "enter"))
  expect added(tab) == ["30% 98"] and guesses(tab) == "20 70 120 200 201"
  expect tab.has_text(css(".toasts"), "There's no room for a point at 95%.")
}

// Types a percent that will swap the two rows of Sleds.
fn type_past_the_other(tab: BrowserTab, row: Int) {
  tab.type("Percent of added point {row}", if row == 1 { "95" } else { "20" })
}

test "Tab leads to the same point's quantity, ready to be typed over, though its row has moved" {
  (tab, row) = (open_sleds(), each(1, 2))
  type_past_the_other(tab, row)
  if each(false, true) { tab.press("enter") }
  tab.press("tab")
  quantity = if row == 1 { "160" } else { "17" }
  for digit in quantity.chars { tab.press("{digit}") }
  tab.press("enter")
  expect added(tab) == if row == 1 { ["65% 104", "95% 160"] } else { ["20% 17", "35% 28"] }
  expect guesses(tab) == "0 14 44 138 170"
}

test "a click that ends her typing goes to the point that she saw, though its row has moved" {
  (tab, row) = (open_sleds(), each(1, 2))
  type_past_the_other(tab, each(1, 2))
  tab.click("Quantity of added point {row}")
  expect tab.is_focused("Quantity of added point {3 - row}")
}

test "a press that ends her typing removes the point that she pressed, though its row has moved" {
  (tab, typed, pressed) = (open_sleds(), each(1, 2), each(1, 2))
  type_past_the_other(tab, typed)
  button = "Remove added point {pressed}"
  if each(true, false) {
    tab.hover(button)
    tab.pointer_down()
    tab.pointer_up()
  } else {
    tab.finger_down(button, 10.0, 10.0)
    tab.finger_up()
  }

  percents = if typed == 1 { ["95%", "65%"] } else { ["35%", "20%"] }
  expect added(tab).map(it => it.first_bytes(3)).join(" ") == percents[2 - pressed]
}

test "a plain click in an added point's quantity leaves its digits to be edited" {
  tab = open_sleds()
  field = "Quantity of added point 1"
  tab.point_at(field, tab.bounding_box(field).width - 5.0, 10.0)
  tab.pointer_down()
  tab.pointer_up()
  for key in ["backspace", "5", "enter"] { tab.press(key) }
  expect added(tab) == ["35% 25", "65% 104"]
}

test "a percent for a point that another tab has moved is refused with a reason" {
  tab = open_tab("/")
  tab.click("Add a point")
  change_unheard(tab, `"percent":30`, `"percent":25`)
  enter(tab, "Percent of added point 1", "95")
  expect added(tab) == ["25% 98"] and tab.has_text(css(".toasts"), "That point had just changed")
}

test "text that isn't a percent is refused with a notice" {
  tab = open_sleds()
  tab.type("Percent of added point 1", each("101", "-3", "12.5", "lots"))
  tab.press("tab")
  expect added(tab) == ["35% 28", "65% 104"] and tab.has_text(css(".toasts"), "isn't valid")
}

test "on the widest and fullest sketch, the first point can be typed to the last place" {
  set_time_limit(120s)
  var sketch = Sketch(1, 10_000, 50_000, 90_000, 100_000)
  for percent in 1..=98 { _ = sketch.add(Point { percent, at_most: 1000 * percent }) }
  var shop = Shop.example()
  shop.products[0].sketch = sketch
  tab = open_tab("/")
  tab.store(:local, "shop", json.encode(shop))
  before = added(tab)
  tab.type("Percent of added point 1", "99")
  tab.press("tab")
  expect added(tab) == before[1..] + ["99% 99000"] and tab.is_focused("Quantity of added point 95")
}

test "the order and its figures follow a point that's typed past Middle, and then moved" {
  tab = open_tab("/")
  enter(tab, "Middle", "74")
  tab.click("Add a point")
  expect added(tab) == ["30% 72"]
  enter(tab, "Percent of added point 1", "80")
  expect added(tab) == ["80% 145"]
  enter(tab, "Quantity of added point 1", "195")
  expect tab.texts(css(".order")) == ["Order 169"]
  expect tab.texts(css(".outcome dd")) == ["29.9%", "60.8", "8.9", "$733.66"]
}
