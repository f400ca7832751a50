import test_tabs { BrowserTab, css, open_tab, role }
import ../drawing/drag { Spot }
import ../pointing { pixels, point_at_quantity }
import ../reading { corners, is_near, passes_through }
import ../steps { enter, enter_costs, enter_guesses, enter_on_hand, enter_term, open_flat }

with test_tabs

// Whether the middle of a mark is at these percents from the left and the bottom of a chart.
fn is_marked(tab: BrowserTab, chart: Str, mark: Str, x: F64, height: F64) -> Bool {
  plot = css("{chart} .plot")
  (corner, box) = (tab.bounding_box(plot), tab.bounding_box(css("{chart} {mark}")))
  wanted = pixels(tab, plot, Spot { x, height })
  across = box.x + box.width / 2.0 - (corner.x + wanted.0)
  down = box.y + box.height / 2.0 - (corner.y + wanted.1)
  across.abs() < 1.0 and down.abs() < 1.0
}

// Whether all three charts mark this stock. `slots` is how many quantities the axis has, from 0 on.
fn all_mark(tab: BrowserTab, stock: Int, slots: Int) -> Bool {
  x = 100.0 * (F64(stock) + 0.5) / F64(slots)
  ["#curve", "#hump", "#cost"].all(chart => is_marked(tab, chart, ".stock-line", x, 50.0))
}

test "the costs are drawn as worked out by hand, and her stock is marked on each chart" {
  tab = open_flat()
  enter_costs(tab, "1", "3")

  // The mean is 50.5. So ordering none costs $151.50, 75 costs $37.50, and 120 costs $69.50.
  expect tab.texts(css("#cost .level")) == ["$0", "$160"]
  expect passes_through(tab, "#cost .line", 0.5 / 1.21, 151.5 / 1.6)
  expect passes_through(tab, "#cost .line", 75.5 / 1.21, 37.5 / 1.6)
  expect passes_through(tab, "#cost .line", 120.5 / 1.21, 69.5 / 1.6)
  expect is_marked(tab, "#cost", ".stock-dot", 75.5 / 1.21, 37.5 / 1.6)
  expect is_marked(tab, "#hump", ".stock-line", 75.5 / 1.21, 50.0)
  expect is_marked(tab, "#curve", ".needed", 50.0, 75.0)
  expect tab.texts(css(".needed, .stock-dot")) == ["Your costs call for 75%", "Order 75"]
}

test "pointing at a quantity reads all three charts there, and leaving goes back to her stock" {
  tab = open_flat()
  enter_costs(tab, "1", "3")

  // A stock of 41 leaves (1 + … + 40) / 100 = 8.2, and misses (1 + … + 59) / 100 = 17.7.
  point_at_quantity(tab, css("#hump .plot"), 41)
  expect tab.texts(css(".reading")) == [
    "41 or fewer: 41%",
    "Exactly 41: 1%",
    "Ordering 41: $61.30 on average, $23.80 above the lowest",
  ]
  point_at_quantity(tab, css("#hump .plot"), 76)
  expect tab.has_text(css("#cost"), "Ordering 76: $37.50 on average, tied for the lowest")
  tab.hover("Low")
  expect tab.has_text(css("#cost"), "Ordering 75: $37.50 on average, the lowest")
}

test "an axis that would start above a stock of none reaches down to it" {
  tab = open_flat()
  enter(tab, "Fewest", "5000")
  expect tab.count(css(".stock-line, .stock-dot")) == 4
  expect tab.texts(css("#cost .tick")).first() != "0"
  enter_costs(tab, "0", "0")
  expect tab.count(css(".stock-line, .stock-dot")) == 4
  expect tab.texts(css("#cost .tick")).first() == "0"
}

test "all three charts reach an order that's above her most" {
  tab = open_tab("/")
  enter_guesses(tab, [0, 8, 19, 25, 40])
  enter_costs(tab, "2.28", "9.08")
  enter_term(tab, "Items per case", "48")
  expect tab.has_text(css(".reason"), "The ideal is 23,")
    and tab.texts(css(".stock-dot")) == ["Order 48"]

  // The axis has the 51 slots from 0 to 50.
  expect all_mark(tab, 48, 51)
  expect tab.texts(css(".reading"))[..2] == ["48 or fewer: 100%", "Exactly 48: 0%"]

  // For this one, it has to reach to 120.
  enter(tab, "Each leftover", "0.01")
  enter_term(tab, "Items per case", "100")
  expect all_mark(tab, 100, 121)
}

test "the order's label stays on the cost chart, even in its top corner" {
  tab = open_tab("/")
  tab.resize(360, 740)
  enter(tab, "Budget", "0")
  (plot, label) = (tab.bounding_box(css("#cost .plot")), tab.bounding_box(css(".stock-dot span")))
  expect tab.texts(css(".stock-dot")) == ["Order 0"] and label.x >= plot.x and label.y >= plot.y
}

test "the hump's reading for the last possible quantity isn't zero" {
  tab = open_flat()
  enter_costs(tab, "0", "1")
  expect tab.texts(css("#hump .reading")) == ["Exactly 100: 1%"]
}

test "a quantity far out in the tail doesn't read as impossible" {
  tab = open_tab("/")
  enter(tab, "Most", "1000")
  for key in ["home", "shift+right", "shift+right", "left"] {
    tab.press_in(css("#hump .plot"), key)
  }

  expect tab.texts(css("#hump .reading")) == ["Exactly 19: 0%"]
  for key in ["end", "pagedown", "right"] { tab.press(key) }
  for reading in ["1,001: 0%", "1,000: 1 in 1,000,000", "999: under 1 in 1,000,000"] {
    expect tab.texts(css("#hump .reading")) == ["Exactly {reading}"]
    tab.press("left")
  }
}

test "the charts call a quantity impossible just when she has ruled it out" {
  set_time_limit(120s)
  tab = open_tab("/")
  enter_guesses(tab, [5, 300, 301, 302, 590])  // Both tails have chances that round to nothing.
  tab.press_in(css("#hump .plot"), "home")
  for quantity in 0..=600 {
    readings = tab.texts(css(".reading"))
    expect readings.has("Exactly {quantity}: 0%") == (quantity < 5 or quantity > 590)
    expect readings.has("{quantity} or fewer: 0%") == (quantity < 5)
    expect readings.has("{quantity} or fewer: 100%") == (quantity >= 590)
    tab.press("right")
  }
}

test "each handle sits on the curve" {
  tab = open_flat()
  for i, percent in [0.0, 10.0, 50.0, 90.0, 100.0] {
    expect is_marked(tab, "#curve", "#point-{i}", (percent + 1.0) / 1.21, percent)
  }
}

test "the keyboard can find out what another order would cost" {
  tab = open_flat()
  enter_costs(tab, "1", "3")
  tab.press_in("Add a point", "tab")
  tab.press("right")
  expect tab.has_text(css("#cost"), "Ordering 76: $37.50 on average, tied for the lowest")
}

test "the keys read each chart wherever the pointer can, and leaving goes back to her stock" {
  tab = open_flat()
  tab.resize(1280, 1500)  // Scrolling would bring a chart under the resting pointer.
  plot = css("#{each("curve", "hump", "cost")} .plot")
  at_stock = tab.texts(css(".reading"))
  moves: List<(Text, Int)> = [
    ("left", 69), ("shift+right", 79), ("end", 120), ("right", 120), ("pagedown", 100), ("home", 0),
    ("shift+left", 0), ("pageup", 20),
  ]
  pointed = moves.map(((_, quantity)) => {
    point_at_quantity(tab, plot, quantity)
    tab.texts(css(".reading"))
  })

  tab.hover("Low")
  for i, move in moves {
    tab.press_in(plot, move.0)
    expect tab.texts(css(".reading")) == pointed[i]
  }

  tab.press("tab")
  expect tab.texts(css(".reading")) == at_stock
}

test "the cost chart has a dot for each order that she can place, and reads when she can't" {
  tab = open_flat()
  enter_costs(tab, "1", "3")
  expect tab.count(css(".placeable-dots, .placeable-line")) == 0
  enter_term(tab, "Items per case", "40")
  enter_term(tab, "Minimum order", "41")

  // Ordering none costs $151.50, 80 costs $37.90, and 120 costs $69.50.
  expect corners(tab, ".placeable-dots").size == 3 and corners(tab, ".placeable-line").is_empty()
  for (order, cost) in [(0.0, 151.5), (80.0, 37.9), (120.0, 69.5)] {
    expect passes_through(tab, ".placeable-dots", (order + 0.5) / 1.21, cost / 1.6)
  }

  expect is_marked(tab, "#cost", ".stock-dot", 80.5 / 1.21, 37.9 / 1.6)
  expect tab.texts(css("#cost .reading"))
    == ["Ordering 80: $37.90 on average, $0.40 above the lowest"]
  top = tab.bounding_box(css("#cost .plot")).y - tab.bounding_box(css("#cost")).y
  for _ in 0..5 { tab.press_in(css("#cost .plot"), "left") }
  expect tab.texts(css("#cost .reading"))
    == ["Ordering 75: $37.50 on average, the lowest. You can't place this order."]
  expect tab.bounding_box(css("#cost .plot")).y - tab.bounding_box(css("#cost")).y == top
}

test "single items are drawn as a line from the minimum on" {
  tab = open_flat()
  enter_term(tab, "Minimum order", "80")
  line = corners(tab, ".placeable-line")
  expect is_near(line[0].0, 80.5 / 1.21) and is_near(line[line.size - 1].0, 120.5 / 1.21)
  expect corners(tab, ".placeable-dots").size == 1
}

test "the charts mark and read her stock, and the label gives the order and what's on hand" {
  tab = open_tab("/")
  enter_on_hand(tab, "30")
  expect all_mark(tab, 150, 351)
    and is_marked(tab, "#cost", ".stock-dot", 150.5 / 3.51, 566.82 / 30.0)
  expect tab.texts(css(".stock-dot")) == ["Order 120, with 30 on hand"]
  expect tab.texts(css(".reading")) == [
    "150 or fewer: 70.4%",
    "Exactly 150: 1 in 180",
    "Ordering 120: $566.82 on average, the lowest",
  ]
  tab.press_in(css("#cost .plot"), "right")
  expect tab.has_text(css("#hump"), "Exactly 151:") and tab.has_text(css("#cost"), "Ordering 121:")
}

test "all three charts reach a stock that's above her most" {
  tab = open_tab("/")
  tab.click(role(:tab, "Gift hampers"))
  enter_on_hand(tab, "40")
  expect all_mark(tab, 40, 51) and tab.texts(css(".stock-dot")) == ["Order 0, with 40 on hand"]
  expect tab.texts(css("#cost .reading"))
    == ["Ordering 0: $1,795.78 on average, $1,636.00 above the lowest"]
}

test "the cost chart reads the order that would bring her to a quantity, unless she has more" {
  tab = open_flat()
  enter_costs(tab, "5", "5")
  enter_on_hand(tab, "20")
  expect tab.texts(css(".order")) == ["Order 30"] and tab.texts(css(".outcome dd"))[3] == "$125.00"

  // A stock of 20 leaves (1 + … + 19) / 100 = 1.9, and misses (1 + … + 80) / 100 = 32.4.
  for (quantity, reading) in [
    (60, "Ordering 40: $129.50 on average, $4.50 above the lowest"),
    (20, "Ordering 0: $171.50 on average, $46.50 above the lowest"),
    (19, "You already have more than 19"),
    (10, "You already have more than 10"),
  ] {
    point_at_quantity(tab, css("#cost .plot"), quantity)
    expect tab.texts(css("#cost .reading")) == [reading]
  }
}

test "the orders that she can place are counted from what's on hand" {
  tab = open_flat()
  enter_costs(tab, "1", "3")
  enter_on_hand(tab, "15")
  expect is_near(corners(tab, ".placeable-line")[0].0, 16.5 / 1.21)
  enter_term(tab, "Items per case", "50")
  dots = corners(tab, ".placeable-dots")
  expect dots.size == 3 and tab.texts(css(".stock-dot")) == ["Order 50, with 15 on hand"]
  for i, stock in [15.0, 65.0, 115.0] { expect is_near(dots[i].0, (stock + 0.5) / 1.21) }
  expect not tab.has_text(css("#cost"), "can't place")
  for key in ["end", "pagedown"] { tab.press_in(css("#cost .plot"), key) }
  expect tab.texts(css("#cost .reading"))
    == ["Ordering 85: $49.50 on average, $12.00 above the lowest. You can't place this order."]
}

test "the charts reach a stock of over 100,000, but mark no order of over 100,000" {
  tab = open_tab("/")
  enter_guesses(tab, [1, 10_000, 50_000, 90_000, 100_000])
  enter_costs(tab, "0", "1")
  enter_term(tab, "Items per case", "35,000")
  enter_on_hand(tab, "45,000")
  expect tab.texts(css(".stock-dot")) == ["Order 70,000, with 45,000 on hand"]
  expect all_mark(tab, 115_000, 140_001)
  enter_term(tab, "Items per case", "15,000")
  enter_on_hand(tab, "15,000")
  expect all_mark(tab, 105_000, 120_001) and corners(tab, ".placeable-dots").size == 7
  tab.press_in(css("#cost .plot"), "end")
  expect tab.texts(css("#cost .reading"))
    == ["Ordering 105,000: $0.00 on average, tied for the lowest. You can't place this order."]
}

test "the longer label stays on a phone's cost chart, wherever her stock is" {
  tab = open_tab("/")
  tab.resize(360, 740)
  enter(tab, "Budget", "0")
  for had in ["1", "45", "150", "305", "100,000"] {
    enter_on_hand(tab, had)
    (plot, label) = (tab.bounding_box(css("#cost .plot")), tab.bounding_box(css(".stock-dot span")))
    expect label.x >= plot.x and label.x + label.width <= plot.x + plot.width and label.y >= plot.y
  }
}
