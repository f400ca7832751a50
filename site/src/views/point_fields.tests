import test_tabs { css, open_tab }
import ../reading { added, guesses }

with test_tabs

test "a typed percent passes her guesses, and moves none of them" {
  tab = open_tab("/")
  tab.click("Add a point")
  expect added(tab) == ["30% 98"]
  tab.type("Percent of added point 1", "95")
  tab.press("tab")
  expect added(tab) == ["95% 226"]
  for key in ["2", "5", "0", "enter"] { tab.press(key) }
  expect added(tab) == ["95% 250"] and guesses(tab) == "20 70 120 200 300"
  expect tab.texts(css(".order")) == ["Order 148"]
  for _ in 0..2 { tab.click("Undo") }
  expect added(tab) == ["30% 98"]
}
