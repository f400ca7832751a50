import test_tabs { css, open_tab, role }
import ./reading { enter }

with test_tabs

test "the page fits a phone, even with long names and large numbers" {
  tab = open_tab("/")
  tab.resize(360, 740)
  tab.click(role(:tab, "Sleds"))
  expect not tab.overflows_horizontally(css("html"))
  enter(tab, "Product name", "Hand-painted wooden sleds with red ropes")
  for field in ["Most", "High", "Each missed sale"] { enter(tab, field, "100000") }
  expect not tab.overflows_horizontally(css("html"))
}

test "nothing that's done at random makes the page panic" {
  set_time_limit(120s)
  open_tab("/").run_random_steps(80)
}
