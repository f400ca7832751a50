import test_tabs { css, open_tab, role }
import ../pointing { move_to, on_flat }
import ../reading { guesses, on_hand, orders }
import ../rules/costs { Costs }
import ../rules/samples { flat, near_twins, twenty_products }
import ../rules/shop { Shop }
import ../rules/terms { Terms }
import ../steps { enter, enter_costs, enter_on_hand, enter_term, open_flat, open_shop }

with test_tabs

test "the sheet has each product's own order, and is copied as it's sorted" {
  tab = open_flat()
  enter_costs(tab, "1", "3")

  // With equal costs, each of these orders is the product's middle guess.
  for name in ["Sleds", "Gift hampers"] {
    tab.click(role(:tab, name))
    enter_costs(tab, "2", "2")
  }

  expect tab.texts(css("tbody tr", showing: "Wreaths")) == ["Wreaths 75 $900.00 25% 27.8 $37.50"]
  tab.click(css("th button", text: "Order"))
  tab.click("Copy the orders")
  expect tab.copied() == "Gift hampers: 9\nSleds: 44\nWreaths: 75"
}

test "the sheet totals the outlays, and the costs as its lines round them" {
  tab = open_tab("/")
  expect tab.texts(css("tbody tr")) == [
    "Wreaths 150 $1,800.00 29.6% 33.7 $566.82",
    "Sleds 39 $780.00 53.1% 8 $558.19",
    "Gift hampers 8 $520.00 59% 0.9 $159.78",
  ]
  expect tab.texts(css(".totals dd")) == ["$3,100.00", "$1,284.79"]
  expect tab.count(css(".left-out")) == 0 and not tab.is_visible("Cases")
}

test "cases are counted on the sheet and in the copy, unless they're single items or there are none" {
  tab = open_tab("/")
  enter_term(tab, "Items per case", "24")
  tab.click(role(:tab, "Sleds"))
  enter_term(tab, "Items per case", "40")
  expect tab.is_visible("Cases")
  expect tab.texts(css("tbody tr"))[0] == "Wreaths 144 6 cases of 24 $1,728.00 33.1% 29.6 $569.70"
  tab.click("Copy the orders")
  expect tab.copied() == "Wreaths: 144 (6 cases of 24)\nSleds: 40 (1 case of 40)\nGift hampers: 8"
  tab.click(role(:tab, "Gift hampers"))
  enter_term(tab, each("Items per case", "Minimum order"), "16")
  tab.click("Copy the orders")
  expect tab.copied()?.ends_with("\nGift hampers: 0") == true
}

test "a product with no price is named as left out, until no product has one" {
  tab = open_tab("/")
  tab.click(css("th button", text: "Outlay"))
  for name in ["Sleds", "Wreaths"] {
    tab.click(role(:tab, name))
    enter_term(tab, "Price each", "")
  }

  expect tab.texts(css(".totals dd")) == ["$520.00", "$1,284.79"]
  expect tab.texts(css(".left-out")) == ["Left out, with no price: Wreaths and Sleds."]
  tab.click(role(:tab, "Gift hampers"))
  enter_term(tab, "Price each", "")
  expect tab.texts(css(".totals dd")) == ["$1,284.79"] and tab.count(css(".left-out")) == 0
  expect tab.texts(css("tbody tr"))[0] == "Wreaths 150 29.6% 33.7 $566.82"
}

test "a budget that just covers the orders cuts nothing, and one of 0 orders nothing" {
  tab = open_tab("/")
  enter(tab, "Budget", "3,100")
  expect orders(tab) == "150 39 8" and tab.count(css(".cut, .unsettled")) == 0
  expect tab.texts(css(".totals dd")) == ["$0.00", "$3,100.00", "$1,284.79"]
  enter(tab, "Budget", "0")
  expect orders(tab) == "0 0 0" and tab.texts(css(".totals dd"))[..2] == ["$0.00", "$0.00"]
  enter(tab, "Budget", "")
  expect orders(tab) == "150 39 8" and not tab.is_visible("Left to spend")
}

test "a budget's cut is shown on the whole page and in other tabs, and one Undo takes it back" {
  (tab, other) = (open_tab("/"), open_tab("/"))
  enter(tab, "Budget", "$2,000")
  expect orders(tab) == "122 17 3" and orders(other) == "122 17 3"
  expect other.value("Budget") == "2000.00" and guesses(tab) == "20 70 120 200 300"
  expect tab.texts(css(".totals dd")) == ["$1.00", "$1,999.00", "$1,528.26"]
  expect tab.texts(css(".cut"))
    == ["The uncut orders would need $3,100.00. The cut adds $243.47 of expected cost."]
  expect tab.texts(css(".order, .stock-dot")) == ["Order 122", "Order 122"]
  expect tab.texts(css(".reason")) == [
    "The ideal is 150, but your budget doesn't cover everything."
      + " This order's expected cost is $73.48 more.",
  ]
  expect tab.texts(css("#cost .reading"))
    == ["Ordering 122: $640.30 on average, $73.48 above the lowest"]
  tab.click("Copy the orders")
  expect tab.copied() == "Wreaths: 122\nSleds: 17\nGift hampers: 3"
  tab.click("Undo")
  expect orders(tab) == "150 39 8" and tab.value("Budget") == ""
}

test "a budget may be up to ten million dollars" {
  tab = open_tab("/")
  enter(tab, "Budget", "$10,000,000.00")
  enter(tab, "Budget", each("10000000.01", "-1", "plenty"))
  expect tab.has_text(css(".toasts"), "Enter an amount from $0 to $10,000,000,")
  expect tab.value("Budget") == "10000000.00"
}

test "the budget goes round cases and minimums, and a reload keeps them all" {
  tab = open_tab("/")
  for (name, field, typed) in [
    ("Wreaths", "Items per case", "24"),
    ("Sleds", "Items per case", "10"),
    ("Gift hampers", "Minimum order", "6"),
  ] {
    tab.click(role(:tab, name))
    enter_term(tab, field, typed)
  }

  expect orders(tab) == "144 40 8"
  enter(tab, "Budget", "$2,000")
  expect orders(tab) == "120 20 0"
  enter(tab, "Budget", "$2,100")
  tab.reload()
  expect orders(tab) == "120 10 7" and tab.texts(css(".totals dd"))[0] == "$5.00"
  expect tab.texts(css(".order")) == ["Order 7"] and tab.value("Budget") == "2100.00"
}

test "a product with no price is outside the budget, and one that's free isn't named" {
  tab = open_tab("/")
  tab.click(role(:tab, "Sleds"))
  enter_term(tab, "Price each", "")
  enter(tab, "Budget", "$1,500")
  expect orders(tab) == "119 39 1" and tab.texts(css(".totals dd"))[1] == "$1,493.00"
  expect tab.texts(css(".left-out")) == ["Left out, with no price: Sleds."]
  enter_term(tab, "Price each", "0")
  expect orders(tab) == "119 39 1" and tab.count(css(".left-out")) == 0
}

test "a tie goes by the tabs, however the sheet is sorted" {
  first = Product {
    id: 9,
    name: "Yule logs",
    sketch: flat(),
    costs: Costs { leftover: 5.00, missed: 5.00 },
    terms: Terms { price: 10.00 },
  }

  second = Product { ..first, id: 1, name: "Angels" }
  tab = open_shop(Shop { products: [first, second], budget: 615.00 })
  expect orders(tab) == "30 31"
  tab.click(css("th button", text: "Product"))
  tab.click("Copy the orders")
  expect tab.copied() == "Angels: 31\nYule logs: 30"
}

test "twenty products get the best set, and the sheet doesn't say otherwise" {
  tab = open_shop(Shop { products: twenty_products() })
  enter(tab, "Budget", "$15,000")
  expect orders(tab) == "80 78 81 84 81 78 79 78 76 72 68 60 55 42 48 0 0 0 0 0"
  expect tab.texts(css(".totals dd"))[..2] == ["$0.00", "$15,000.00"]
  expect tab.has_text(css(".cut"), "would need $41,143.75.") and tab.count(css(".unsettled")) == 0
}

test "the sheet follows a drag, and the other orders make way for the one that's dragged" {
  tab = open_flat()
  enter(tab, "Budget", "$1,500")
  before = orders(tab)
  move_to(tab, on_flat(50, 50))
  tab.pointer_down()
  move_to(tab, on_flat(85, 50))
  (dragged, totals) = (orders(tab), tab.texts(css(".totals dd")))
  expect tab.texts(css(".order")) == ["Order {dragged.cut(' ').0}"]
  expect dragged.cut(' ').0 != before.cut(' ').0 and dragged.cut(' ').1 != before.cut(' ').1
  tab.pointer_up()
  expect orders(tab) == dragged and tab.texts(css(".totals dd")) == totals
}

test "a shop that's too hard to settle says so, and always gets the same orders" {
  set_time_limit(120s)
  tab = open_shop(Shop { products: near_twins(), budget: 150_000.00 })
  shown = orders(tab)
  expect tab.has_text(css(".unsettled"), "may not be the best")
  expect tab.texts(css(".totals dd"))[1].starts_with("$149,9")
  tab.click(role(:tab, "Twin 7"))
  expect orders(tab) == shown
  tab.reload()
  expect orders(tab) == shown
}

test "the totals and the budget take in the products on the sheet's other pages" {
  wreaths = Shop.example().products[0]
  tab = open_shop(Shop { products: List.filled_by(30, id => Product { ..wreaths, id }) })
  expect tab.count(css("tbody tr")) < 30

  // Each line is rounded up to $566.82 before it's added.
  expect tab.texts(css(".totals dd")) == ["$54,000.00", "$17,004.60"]
  enter(tab, "Budget", "36,000")
  expect tab.texts(css(".totals dd"))[1] == "$36,000.00"
    and tab.texts(css(".order")) == ["Order 100"]
}

test "the sheet has a column for what's on hand just while there's any, and counts only the order" {
  tab = open_tab("/")
  expect not tab.texts(css("th")).has("On hand")
  enter_on_hand(tab, "30")
  expect tab.texts(css("th button"))[..3] == ["Product", "On hand", "Order"]
  expect tab.texts(css("tbody tr")) == [
    "Wreaths 30 120 $1,440.00 29.6% 33.7 $566.82",
    "Sleds 0 39 $780.00 53.1% 8 $558.19",
    "Gift hampers 0 8 $520.00 59% 0.9 $159.78",
  ]
  expect tab.texts(css(".totals dd")) == ["$2,740.00", "$1,284.79"]
  tab.click("Copy the orders")
  expect tab.copied() == "Wreaths: 120\nSleds: 39\nGift hampers: 8"
  tab.click(css("th button", text: "On hand"))
  tab.click("Undo")
  expect orders(tab) == "150 39 8" and not tab.texts(css("th")).has("On hand")
}

test "the cases, the sorting and the copy go by the order, and not by her stock" {
  tab = open_tab("/")
  enter_on_hand(tab, "126")
  enter_term(tab, "Items per case", "24")
  tab.click(role(:tab, "Gift hampers"))
  enter_on_hand(tab, "40")
  tab.click(css("th button", text: "Order"))
  expect tab.texts(css("tbody tr"))[0] == "Gift hampers 40 0 $0.00 0% 29.9 $1,795.78"
  tab.click("Copy the orders")
  expect tab.copied() == "Gift hampers: 0\nWreaths: 24 (1 case of 24)\nSleds: 39"
}

test "what's on hand takes nothing from the budget, in any tab and after a reload" {
  (tab, other) = (open_tab("/"), open_tab("/"))
  enter_on_hand(tab, "30")
  tab.click(role(:tab, "Sleds"))
  enter_on_hand(tab, "9")
  expect orders(tab) == "120 30 8" and tab.texts(css(".totals dd")) == ["$2,560.00", "$1,284.79"]
  enter(tab, "Budget", "$3,000")
  if each(false, true) { tab.reload() }
  for it in [tab, other] {
    expect orders(it) == "120 30 8" and it.count(css(".cut")) == 0
    expect it.texts(css(".totals dd")) == ["$440.00", "$2,560.00", "$1,284.79"]
  }

  expect [tab, other].map(on_hand) == ["9", "30"]
}

// These 30 and 9 would cost $540, so her stocks are those that $2,000 buys with bare shelves.
test "a budget that cuts counts on what's on hand" {
  var shop = Shop { ..Shop.example(), budget: 1460.00 }
  (shop.products[0].on_hand, shop.products[1].on_hand) = (30, 9)
  tab = open_shop(shop)
  expect orders(tab) == "92 8 3"
  expect tab.texts(css(".totals dd")) == ["$1.00", "$1,459.00", "$1,528.26"]
  expect tab.texts(css(".cut"))
    == ["The uncut orders would need $2,560.00. The cut adds $243.47 of expected cost."]
}

test "what's on hand comes off the order during a drag too, and stays as it was" {
  tab = open_flat()
  enter_costs(tab, "5", "5")
  enter_on_hand(tab, "20")
  move_to(tab, on_flat(50, 50))
  tab.pointer_down()
  move_to(tab, on_flat(15, 50))
  expect orders(tab) == "0 39 8" and tab.has_text(css(".reason"), "15, but you already have 20.")
  move_to(tab, on_flat(70, 50))
  expect orders(tab) == "50 39 8" and tab.texts(css(".stock-dot")) == ["Order 50, with 20 on hand"]
  tab.pointer_up()
  expect orders(tab) == "50 39 8" and on_hand(tab) == "20"
}

test "a budget, cases, a minimum and what's on hand all count together" {
  tab = open_tab("/")
  enter_on_hand(tab, "30")
  enter_term(tab, "Items per case", "24")
  tab.click(role(:tab, "Sleds"))
  enter_term(tab, "Minimum order", "30")
  tab.click(role(:tab, "Gift hampers"))
  enter_on_hand(tab, "2")
  enter(tab, "Budget", "2,000")
  expect orders(tab) == "96 32 3"
  expect tab.texts(css("tbody td:last-child")) == ["$619.67", "$563.17", "$197.53"]
  expect tab.texts(css(".totals dd"))[..2] == ["$13.00", "$1,987.00"]
  expect tab.texts(css(".cut"))
    == ["The uncut orders would need $2,610.00. The cut adds $95.59 of expected cost."]
  tab.click(role(:tab, "Wreaths"))
  expect tab.texts(css(".reason")) == [
    "The ideal stock is 150, and you have 30. That calls for 120 more, but your budget doesn't"
      + " cover everything. This order's expected cost is $52.86 more.",
  ]
}
