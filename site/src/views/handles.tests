import test_tabs { BrowserTab, css, open_tab }
import ../pointing { move_to, on_flat, swipe_to, touch }
import ../reading { added, guesses, passes_through }
import ../steps { change_unheard, enter, open_flat }

with test_tabs

fn dragging_middle_to(at_most: Int) -> BrowserTab {
  tab = open_flat()
  move_to(tab, on_flat(50, 50))
  tab.pointer_down()
  move_to(tab, on_flat(at_most, 20))
  tab
}

test "a guess follows the pointer sideways, and the whole drag is one step to undo" {
  tab = dragging_middle_to(60)
  expect guesses(tab) == "1 10 60 90 100"
  expect passes_through(tab, "#curve .line", 61.0 / 1.21, 50.0)
  move_to(tab, on_flat(30, 80))
  tab.pointer_up()
  move_to(tab, on_flat(80, 20))
  expect tab.texts(css(".handle")) == ["Fewest 1", "Low 10", "Middle 30", "High 90", "Most 100"]
  tab.click("Undo")
  expect guesses(tab) == "1 10 50 90 100"
}

test "points that a drag has pushed spring back" {
  tab = dragging_middle_to(110)
  expect guesses(tab) == "1 10 110 111 112"
  move_to(tab, on_flat(70, 50))
  expect guesses(tab) == "1 10 70 90 100"
}

test "a drag that ends outside the chart is saved, and the axis then makes room" {
  tab = dragging_middle_to(124)
  expect tab.texts(css("#curve .tick")).last() == "120"
  tab.pointer_up()
  tab.reload()
  expect guesses(tab) == "1 10 118 119 120" and tab.texts(css("#curve .tick")).last() == "150"
}

test "Escape takes a drag back" {
  tab = dragging_middle_to(70)
  tab.press("escape")
  move_to(tab, on_flat(80, 50))
  tab.pointer_up()
  expect guesses(tab) == "1 10 50 90 100"
}

test "Undo in the middle of a drag ends it" {
  tab = dragging_middle_to(70)
  tab.press("ctrl+z")
  tab.pointer_up()
  expect guesses(tab) == "1 10 50 90 300"
}

test "a change in another tab ends a drag, and is kept" {
  tab = dragging_middle_to(70)
  enter(open_tab("/"), "Low", "20")
  tab.pointer_up()
  expect guesses(tab) == "1 20 50 90 100"
}

test "a drag doesn't overwrite a change that this tab never heard of" {
  tab = dragging_middle_to(70)
  change_unheard(tab, `"percent":10,"at_most":10`, `"percent":10,"at_most":20`)
  tab.pointer_up()
  expect guesses(tab) == "1 20 50 90 100"
}

test "a second finger is ignored, and an interrupted touch changes nothing" {
  tab = open_flat()
  touch(tab, on_flat(50, 50))
  swipe_to(tab, on_flat(70, 50))
  touch(tab, on_flat(90, 90), finger: 2)
  swipe_to(tab, on_flat(90, 90), right: 40.0, finger: 2)
  tab.finger_up(finger: 2)
  expect guesses(tab) == "1 10 70 90 100"
  tab.cancel_touch()
  expect guesses(tab) == "1 10 50 90 100"
}

test "the arrow keys move a point by one, or by ten with Shift" {
  tab = open_tab("/")
  tab.press_in("Fewest point", "left")
  tab.press_in("High point", "shift+right")
  expect guesses(tab) == "19 70 120 210 300"
}

test "a press near the curve adds a point on it, which drags both ways, and Delete removes" {
  tab = open_flat()
  move_to(tab, on_flat(30, 32))
  tab.pointer_down()
  expect added(tab) == ["30% 30"]
  move_to(tab, on_flat(20, 42))
  tab.pointer_up()
  expect added(tab) == ["40% 20"] and passes_through(tab, "#curve .line", 21.0 / 1.21, 40.0)
  tab.press("up")
  expect added(tab) == ["41% 20"]
  tab.press("shift+down")
  expect added(tab) == ["31% 20"]
  tab.press("delete")
  tab.press("delete")
  expect added(tab) == [] and guesses(tab) == "1 10 50 90 100"
}

test "a drag and the arrow keys stop a point at its neighbors" {
  tab = open_flat()
  move_to(tab, on_flat(30, 30))
  tab.pointer_down()
  move_to(tab, on_flat(30, 95))
  tab.pointer_up()
  expect added(tab) == ["49% 30"]
  for _ in 0..4 { tab.press("shift+down") }
  expect added(tab) == ["11% 30"]
  for _ in 0..4 { tab.press("shift+up") }
  expect added(tab) == ["49% 30"]
}

test "a press away from the curve adds nothing, and nor does one that's taken back" {
  tab = open_flat()
  move_to(tab, on_flat(30, 70))
  tab.pointer_down()
  tab.pointer_up()
  move_to(tab, on_flat(70, 70))
  tab.pointer_down()
  expect added(tab) == ["70% 70"]
  tab.press("escape")
  tab.pointer_up()
  expect added(tab) == []
}

test "points can be added, changed and removed without a pointer" {
  tab = open_flat()
  tab.click("Add a point")
  tab.click("Add a point")
  expect added(tab) == ["30% 30", "70% 70"]
  enter(tab, "Percent of added point 2", "95")
  enter(tab, "Quantity of added point 2", "97")
  tab.click("Remove added point 1")
  expect added(tab) == ["95% 97"]
}

test "removing a point that another tab has moved doesn't take a different one" {
  tab = open_flat()
  tab.click("Add a point")
  change_unheard(tab, `"percent":30`, `"percent":25`)
  tab.click("Remove added point 1")
  expect added(tab) == ["25% 30"]
}

test "no point can be added when every quantity has one" {
  tab = open_tab("/")
  enter(tab, "Most", "3")
  expect tab.is_disabled("Add a point")
}

test "a double click removes just one added point" {
  tab = open_flat()
  for _ in 0..2 { tab.click("Add a point") }
  tab.double_click("Remove added point 1")
  expect added(tab) == ["70% 70"]
}

test "holding Delete removes just one added point" {
  tab = open_flat()
  for _ in 0..3 { tab.click("Add a point") }
  tab.focus("20% point")
  tab.key_down("delete")
  tab.key_repeat("delete")
  expect added(tab) == ["30% 30", "70% 70"]
}
