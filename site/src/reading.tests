// What the page tests share: steps that a person takes, and ways to read back what's drawn.
import json
import test_tabs { BrowserTab, css, open_blank_tab, open_tab, role }
import ./rules/shop { Shop }

const guess_labels: List<Text> = ["Fewest", "Low", "Middle", "High", "Most"]

pub fn enter(tab: BrowserTab, field: Str, text: Str) {
  tab.type(field, text)
  tab.press("enter")
}

pub fn guesses(tab: BrowserTab) -> Text { guess_labels.map(label => tab.value(label)).join(" ") }

pub fn added(tab: BrowserTab) -> List<Text> {
  List.filled_by(tab.count(css(".added-point")), i => {
    "{tab.value("Percent of added point {i + 1}")}% {tab.value("Quantity of added point {i + 1}")}"
  })
}

pub fn enter_guesses(tab: BrowserTab, quantities: [Int]) {
  for i, label in guess_labels { enter(tab, label, "{quantities[i]}") }
}

// Each quantity from 1 to 100 has a chance of 1%, and the axis has the 121 slots from 0 to 120.
pub fn open_flat() -> BrowserTab {
  tab = open_tab("/")
  enter_guesses(tab, [1, 10, 50, 90, 100])
  tab
}

pub fn open_shop(shop: Shop) -> BrowserTab {
  tab = open_blank_tab()
  tab.store(:local, "shop", json.encode(shop))
  tab.visit("/")
  tab
}

pub fn enter_costs(tab: BrowserTab, leftover: Str, missed: Str) {
  enter(tab, "Each leftover", leftover)
  enter(tab, "Each missed sale", missed)
}

// The sheet may have a column with this field's name.
pub fn on_hand(tab: BrowserTab) -> Text { tab.value(role(:field, "On hand")) }

pub fn enter_on_hand(tab: BrowserTab, text: Str) {
  tab.type(role(:field, "On hand"), text)
  tab.press("enter")
}

// Opens the supplier's terms first, if they're folded away.
pub fn enter_term(tab: BrowserTab, field: Str, text: Str) {
  if tab.count(css("details[open]")) == 0 { tab.click(css("summary")) }
  enter(tab, field, text)
}

// The sheet's orders, from its top row down.
pub fn orders(tab: BrowserTab) -> Text { tab.texts(css("tbody b")).join(" ") }

// A path's corners, as percents from the left and from the bottom of its chart.
pub fn corners(tab: BrowserTab, selector: Str) -> List<(F64, F64)> {
  path = tab.attribute(css(selector), "d") else panic("it isn't a path")
  path.replace("M", "").split(' ').list().filter_map(word => {
    (x, y) = word.cut(',')
    (try x.to_float(), 100.0 - try (try y).to_float())
  })
}

pub fn is_near(a: F64, b: F64) -> Bool { (a - b).abs() < 0.01 }

pub fn passes_through(tab: BrowserTab, selector: Str, x: F64, height: F64) -> Bool {
  corners(tab, selector).any(corner => is_near(corner.0, x) and is_near(corner.1, height))
}

// Where a quantity and a percent are on the curve's chart of `open_flat`, in pixels.
pub fn place(tab: BrowserTab, at_most: Int, percent: Int) -> (F64, F64) {
  box = tab.bounding_box(css("#handles"))
  (box.width * F64(at_most + 1) / 121.0, box.height * F64(100 - percent) / 100.0)
}

pub fn move_to(tab: BrowserTab, at_most: Int, percent: Int) {
  (x, y) = place(tab, at_most, percent)
  tab.point_at(css("#handles"), x, y)
}
