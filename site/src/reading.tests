// Ways to read back what the page shows, which the page tests share.
import test_tabs { BrowserTab, css, role }

pub const guess_labels: List<Text> = ["Fewest", "Low", "Middle", "High", "Most"]

pub fn guesses(tab: BrowserTab) -> Text { guess_labels.map(label => tab.value(label)).join(" ") }

pub fn added(tab: BrowserTab) -> List<Text> {
  List.filled_by(tab.count(css(".added-point")), i => {
    "{tab.value("Percent of added point {i + 1}")}% {tab.value("Quantity of added point {i + 1}")}"
  })
}

// The sheet may have a column with this field's name.
pub fn on_hand(tab: BrowserTab) -> Text { tab.value(role(:field, "On hand")) }

// The sheet's orders, from its top row down.
pub fn orders(tab: BrowserTab) -> Text { tab.texts(css("tbody b")).join(" ") }

// A path's corners, as percents from the left and from the bottom of its chart.
pub fn corners(tab: BrowserTab, selector: Str) -> List<(F64, F64)> {
  path = tab.attribute(css(selector), "d") else panic("it isn't a path")
  path.replace("M", "").split(' ').list().filter_map(word => {
    (x, y) = word.cut(',')
    (try x.to_float(), 100.0 - try (try y).to_float())
  })
}

pub fn is_near(a: F64, b: F64) -> Bool { (a - b).abs() < 0.01 }

pub fn passes_through(tab: BrowserTab, selector: Str, x: F64, height: F64) -> Bool {
  corners(tab, selector).any(corner => is_near(corner.0, x) and is_near(corner.1, height))
}
