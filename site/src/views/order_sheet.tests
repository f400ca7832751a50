import test_tabs { css, open_tab, role }
import ../reading { enter_costs, enter_term, open_flat }

with test_tabs

test "the sheet has each product's own order, and is copied as it's sorted" {
  tab = open_flat()
  enter_costs(tab, "1", "3")

  // With equal costs, each of these orders is the product's middle guess.
  for name in ["Sleds", "Gift hampers"] {
    tab.click(role(:tab, name))
    enter_costs(tab, "2", "2")
  }

  expect tab.texts(css("tbody tr", showing: "Wreaths")) == ["Wreaths 75 $900.00 25% 27.8 $37.50"]
  tab.click(css("th button", text: "Order"))
  tab.click("Copy the orders")
  expect tab.copied() == "Gift hampers: 9\nSleds: 44\nWreaths: 75"
}

test "the sheet totals the outlays, and the costs as its lines round them" {
  tab = open_tab("/")
  expect tab.texts(css("tbody tr")) == [
    "Wreaths 150 $1,800.00 29.6% 33.7 $566.82",
    "Sleds 39 $780.00 53.1% 8 $558.19",
    "Gift hampers 8 $520.00 59% 0.9 $159.78",
  ]
  expect tab.texts(css(".totals dd")) == ["$3,100.00", "$1,284.79"]
  expect tab.count(css(".left-out")) == 0 and not tab.is_visible("Cases")
}

test "cases are counted on the sheet and in the copy, unless they're single items or there are none" {
  tab = open_tab("/")
  enter_term(tab, "Items per case", "24")
  tab.click(role(:tab, "Sleds"))
  enter_term(tab, "Items per case", "40")
  expect tab.is_visible("Cases")
  expect tab.texts(css("tbody tr"))[0] == "Wreaths 144 6 of 24 $1,728.00 33.1% 29.6 $569.70"
  tab.click("Copy the orders")
  expect tab.copied() == "Wreaths: 144 (6 cases of 24)\nSleds: 40 (1 case of 40)\nGift hampers: 8"
  tab.click(role(:tab, "Gift hampers"))
  enter_term(tab, each("Items per case", "Minimum order"), "16")
  tab.click("Copy the orders")
  expect tab.copied()?.ends_with("\nGift hampers: 0") == true
}

test "a product with no price is named as left out, until no product has one" {
  tab = open_tab("/")
  tab.click(css("th button", text: "Outlay"))
  for name in ["Sleds", "Wreaths"] {
    tab.click(role(:tab, name))
    enter_term(tab, "Price each", "")
  }

  expect tab.texts(css(".totals dd")) == ["$520.00", "$1,284.79"]
  expect tab.texts(css(".left-out")) == ["Left out, with no price: Wreaths and Sleds."]
  tab.click(role(:tab, "Gift hampers"))
  enter_term(tab, "Price each", "")
  expect tab.texts(css(".totals dd")) == ["$1,284.79"] and tab.count(css(".left-out")) == 0
  expect tab.texts(css("tbody tr"))[0] == "Wreaths 150 29.6% 33.7 $566.82"
}
