import test_tabs { css, role }
import ../reading { enter_costs, open_flat }

with test_tabs

test "the sheet has each product's own order, and is copied as it's sorted" {
  tab = open_flat()
  enter_costs(tab, "1", "3")

  // With equal costs, each of these orders is the product's middle guess.
  for name in ["Sleds", "Gift hampers"] {
    tab.click(role(:tab, name))
    enter_costs(tab, "2", "2")
  }

  expect tab.texts(css("tbody tr", showing: "Wreaths")) == ["Wreaths 75 25% 27.8 $37.50"]
  tab.click(css("th button", text: "Order"))
  tab.click("Copy the orders")
  expect tab.copied() == "Gift hampers: 9\nSleds: 44\nWreaths: 75"
}
