import test_tabs { css, open_tab }
import ./steps {
  enter, enter_costs, enter_guesses, enter_on_hand, enter_term, open_sleds, start_over_with_sleds,
}

with test_tabs

test "the example in README.md runs as it's shown" {
  tab = open_tab("/")
  tab.click("New product")
  enter(tab, "Product name", "Candles")
  enter_guesses(tab, [10, 40, 80, 140, 200])
  enter_costs(tab, "4", "6")
  expect tab.texts(css(".order")) == ["Order 91"] and tab.has_text(css(".reason"), "reach 60%.")
  expect tab.texts(css(".ticket strong")) == ["80 or fewer", "81 or more"]
  tab.click(css(".ticket.second"))
  expect tab.has_text(css(".news"), "“81 or more” is now 60.6%") and tab.value("Middle") == "91"
  expect tab.texts(css(".ticket strong")) == ["91 or fewer", "92 or more"]
  tab.click("Either one. It's a fair bet")
  expect tab.has_text(css(".question"), "A slow season.")
  expect tab.texts(css(".order")) == ["Order 103"] and tab.texts(css(".outcome dd"))[3] == "$160.30"
  enter_on_hand(tab, "20")
  expect tab.texts(css(".order")) == ["Order 83"]
}

test "the page fits a phone, even with long names and large numbers" {
  tab = open_sleds()
  tab.resize(360, 740)
  expect not tab.overflows_horizontally(css("html"))
  enter(tab, "Product name", "Hand-painted wooden sleds with red ropes")
  for field in ["Most", "High", "Each missed sale"] { enter(tab, field, "100000") }
  expect not tab.overflows_horizontally(css("html"))
  for field in ["Price each", "Items per case", "Minimum order"] {
    enter_term(tab, field, "100000")
  }

  enter(tab, "Budget", "10000000")
  for width in [360, 680] {
    tab.resize(width, 740)
    expect not tab.overflows_horizontally(css("html"))
  }

  enter_on_hand(tab, "100000")
  for width in [360, 680] {
    tab.resize(width, 740)
    expect not tab.overflows_horizontally(css("html"))
  }
}

test "the keys for Undo work though nothing has the focus" {
  tab = open_tab("/")
  enter(tab, "Low", "60")
  tab.click(css("h1"))
  expect tab.count(css("main :focus")) == 0
  tab.press("ctrl+z")
  expect tab.value("Low") == "70"
}

test "nothing that's done at random makes the page panic" {
  set_time_limit(120s)
  open_tab("/").run_random_steps(80)
}

test "a double click on any of a product's buttons saves what one click does, unless it only adds" {
  set_time_limit(120s)
  tab = open_sleds()
  tab.resize(1280, 1500)
  for box in tab.bounding_boxes(css(".workbench button:not(.added-points > button)")) {
    saved = [false, true].map(is_double => {
      start_over_with_sleds(tab)
      tab.point_at(css("html"), box.x + box.width / 2.0, box.y + box.height / 2.0)
      if is_double {
        tab.double_click(css("html"))
      } else {
        tab.pointer_down()
        tab.pointer_up()
      }

      tab.stored(:local, "shop")
    })

    expect saved[0] == saved[1]
  }
}

test "a key that's held on any point removes no more than its first press did" {
  set_time_limit(120s)
  tab = open_tab("/")
  key = each("delete", "backspace")
  for index in 0..7 {
    start_over_with_sleds(tab)
    tab.click("Add a point")
    tab.focus(css("#point-{index}"))
    tab.key_down(key)
    left = tab.count(css(".handle"))
    tab.key_repeat(key)
    tab.key_up(key)
    expect tab.count(css(".handle")) == left
  }
}

test "Tab and the arrow keys reach everything that has a tooltip" {
  tab = open_tab("/")
  tab.focus("Product name")
  var tips = Set<Text>()
  while not tab.is_focused("Copy the orders") {
    tip = if tab.count(css("[data-tip]:focus")) == 1 {
      tab.attribute(css(":focus"), "data-tip")
    } else {
      none
    }

    if tip is some(text) and not tips.has(text) {
      tips.add(text)
      tab.press("right")
    } else {
      tab.press("tab")
    }
  }

  expect tips.size == tab.count(css("[data-tip]"))
}
