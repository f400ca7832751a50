// Steps that the page tests share: opening a shop, typing in its fields, and changing it from
// another tab.
import json
import test_tabs { BrowserTab, css, open_blank_tab, open_tab, role }
import ./reading { guess_labels }
import ./rules/shop { Shop }

// Each quantity from 1 to 100 has a chance of 1%, and the axis has the 121 slots from 0 to 120.
pub fn open_flat() -> BrowserTab {
  tab = open_tab("/")
  enter_guesses(tab, [1, 10, 50, 90, 100])
  tab
}

pub fn open_shop(shop: Shop) -> BrowserTab { open_saved(json.encode(shop)) }

pub fn open_saved(text: Str) -> BrowserTab {
  tab = open_blank_tab()
  tab.store(:local, "shop", text)
  tab.visit("/")
  tab
}

// Its guesses are 0, 14, 44, 138 and 170, and its added points are 35% at 28 and 65% at 104.
pub fn open_sleds() -> BrowserTab {
  tab = open_tab("/")
  start_over_with_sleds(tab)
  tab
}

// Puts the examples back, with Sleds open.
pub fn start_over_with_sleds(tab: BrowserTab) {
  tab.store(:local, "shop", none)
  tab.store(:tab, "open product", "2")
  tab.reload()
}

pub fn enter(tab: BrowserTab, field: Str, text: Str) {
  tab.type(field, text)
  tab.press("enter")
}

pub fn enter_guesses(tab: BrowserTab, quantities: [Int]) {
  for i, label in guess_labels { enter(tab, label, "{quantities[i]}") }
}

pub fn enter_costs(tab: BrowserTab, leftover: Str, missed: Str) {
  enter(tab, "Each leftover", leftover)
  enter(tab, "Each missed sale", missed)
}

pub fn enter_on_hand(tab: BrowserTab, text: Str) {
  tab.type(role(:field, "On hand"), text)
  tab.press("enter")
}

fn unfold_terms(tab: BrowserTab) {
  if tab.count(css("details[open]")) == 0 { tab.click(css("summary")) }
}

pub fn enter_term(tab: BrowserTab, field: Str, text: Str) {
  unfold_terms(tab)
  enter(tab, field, text)
}

// Unfolds the supplier's terms, to read them.
pub fn terms(tab: BrowserTab) -> List<Text> {
  unfold_terms(tab)
  ["Price each", "Items per case", "Minimum order"].map(field => tab.value(field))
}

// Saves a shop as another tab would, while this one is asleep and doesn't hear of it.
pub fn save_unheard(tab: BrowserTab, shop: Text?) {
  tab.store(:local, "shop", shop, is_heard: false)
}

// The same, for the shop that's saved now with some of its text replaced.
pub fn change_unheard(tab: BrowserTab, from: Str, to: Str) {
  shop = tab.stored(:local, "shop") else panic("nothing is saved")
  expect shop.contains(from)
  save_unheard(tab, shop.replace(from, to))
}
