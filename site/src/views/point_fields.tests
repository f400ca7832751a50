import test_tabs { BrowserTab, css, open_tab, role, wait }
import ../reading { added, enter, guesses }

with test_tabs

// Its guesses are 0, 14, 44, 138 and 170, and its added points are 35% at 28 and 65% at 104.
fn open_sleds() -> BrowserTab {
  tab = open_tab("/")
  tab.click(role(:tab, "Sleds"))
  tab
}

test "a typed percent passes her guesses, and moves none of them" {
  tab = open_tab("/")
  tab.click("Add a point")
  expect added(tab) == ["30% 98"]
  tab.type("Percent of added point 1", "95")
  tab.press("tab")
  expect added(tab) == ["95% 226"]
  for key in ["2", "5", "0", "enter"] { tab.press(key) }
  expect added(tab) == ["95% 250"] and guesses(tab) == "20 70 120 200 300"
  expect tab.texts(css(".order")) == ["Order 148"]
  for _ in 0..2 { tab.click("Undo") }
  expect added(tab) == ["30% 98"]
}

test "every typed percent is taken exactly or refused with a reason, and moves no other point" {
  set_time_limit(5m)
  (tab, row) = (open_sleds(), each(0, 1))
  enter(tab, "High", "105")  // That leaves no free quantity between 65% and 90%.
  (before, handles) = (added(tab), tab.texts(css(".handle")))
  for percent in 0..=100 {
    enter(tab, "Percent of added point {row + 1}", "{percent}")
    if before[row].starts_with("{percent}%") {
      expect added(tab) == before and tab.texts(css(".toasts")) == [""]
    } else if percent is 0 | 10 | 35 | 50 | 65 | 90 | 100 {
      expect tab.has_text(css(".toasts"), "is taken")
      wait(6s)
    } else if row == 0 and 65 < percent < 90 {
      expect tab.has_text(css(".toasts"), "no room for a point")
      wait(6s)
    } else {
      expect tab.texts(css(".handle")).filter(it => not it.starts_with("{percent}%"))
        == handles.filter(it => it != before[row])
      expect added(tab).any(it => it.starts_with("{percent}%"))
      expect tab.texts(css(".toasts")) == [""]
      tab.click("Undo")
    }

    expect added(tab) == before and tab.texts(css(".handle")) == handles
  }
}
