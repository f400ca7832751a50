import json
import test_tabs { BrowserTab, css, open_tab, role }
import ../reading { added, guesses }
import ../rules/bets { even_bet }
import ../rules/curve { Curve }
import ../rules/shop { Shop }
import ../steps {
  change_unheard, enter, enter_costs, enter_guesses, open_flat, open_sleds, save_unheard,
}

with test_tabs

const fair = "Either one. It's a fair bet"

fn tickets(tab: BrowserTab) -> List<Text> { tab.texts(css(".ticket strong")) }

// The first and last quantities in one of the hump's shaded parts, on the axis of `open_flat`.
fn shaded(tab: BrowserTab, selector: Str) -> (Int, Int)? {
  left = try (try tab.attribute(css(selector), "x")).to_float()
  width = try (try tab.attribute(css(selector), "width")).to_float()
  (try (left * 1.21).round().to_int(), try ((left + width) * 1.21 - 1.0).round().to_int())
}

test "accepting every bet leaves the curve alone, and is remembered" {
  tab = open_flat()
  for chance in ["50%", "25%", "25%", "50%", "10%"] {
    expect tab.texts(css(".odds")) == ["{chance} chance", "{chance} chance"]
    tab.click(fair)
  }

  tab.reload()
  expect guesses(tab) == "1 10 50 90 100"
  expect tab.texts(css(".settled li")) == [
    "50 or fewer against 51 or more",
    "25 or fewer against 26 to 50",
    "51 to 75 against 76 or more",
    "26 to 75 against under 26 or over 75",
    "10 or fewer against 91 or more",
  ]
}

test "the hump is shaded where each ticket wins" {
  tab = open_flat()
  expect shaded(tab, ".shading.first") == (0, 50) and shaded(tab, ".shading.second") == (51, 120)
  tab.click("Near or far")
  expect shaded(tab, ".shading.first") == (26, 75)
  expect shaded(tab, ".shading.first + .second") == (0, 25)
  expect shaded(tab, ".shading.second + .second") == (76, 120)
}

test "picking a ticket moves the curve, the bet and the order, and turning back goes half as far" {
  tab = open_flat()
  tab.click(css(".ticket.second"))
  expect guesses(tab) == "1 14 60 94 100" and tickets(tab) == ["60 or fewer", "61 or more"]
  expect tab.has_text(css(".news"), "The chance of “51 or more” is now 59.5%")

  // These costs call for 70%, and the new curve has 69.8% at 79.
  expect tab.texts(css(".order")) == ["Order 80"]
  tab.click(css(".ticket.first"))
  expect tickets(tab) == ["55 or fewer", "56 or more"]
  tab.click("Undo")
  tab.click("Undo")
  expect guesses(tab) == "1 10 50 90 100" and not tab.has_text(css(".news"), "is now")
}

// Picks a ticket, and returns how far that moves the middle guess.
fn step_by(tab: BrowserTab, ticket: Str) -> Int? {
  before = try tab.value("Middle").to_int()
  tab.click(css(".ticket.{ticket}"))
  (try tab.value("Middle").to_int()) - before
}

test "turning back halves the step up to twice, going on keeps it, and accepting resets it" {
  tab = open_tab("/")
  enter_guesses(tab, [1, 20, 100, 180, 200])

  // A full step is a tenth of the chance, which is 20 items while the curve is flat. By the third
  // pick it has tilted, and half a step is the 11 items from 50% at 110 down to 44.9% at 99.
  tickets_picked: List<Text> = ["second", "first", "first", "second", "first", "second", "second"]
  expect tickets_picked.filter_map(ticket => step_by(tab, ticket)) == [20, -10, -11, 5, -5, 5, 5]
  tab.click(fair)
  tab.click("Over or under, accepted")
  expect step_by(tab, "first") == -21
}

test "an accepted bet is asked again only if its numbers change" {
  tab = open_flat()
  tab.click(fair)
  enter(tab, "High", "80")
  expect tab.is_visible("Over or under, accepted")
  enter(tab, "Middle", "45")
  expect tab.count(css(".accepted")) == 0 and tickets(tab) == ["45 or fewer", "46 or more"]
}

test "a bet stays up while it's corrected, though that reopens an earlier one" {
  tab = open_flat()
  for _ in 0..3 { tab.click(fair) }
  tab.click(css(".ticket.second"))
  expect tickets(tab) == ["21 to 80", "under 21 or over 80"]
  tab.click(fair)
  expect tickets(tab) == ["20 or fewer", "21 to 50"]
}

test "a double click accepts one bet, for one product" {
  tab = open_tab("/")
  tab.double_click(fair)
  expect tab.count(css(".accepted")) == 1
  tab.click(role(:tab, "Sleds"))
  expect tab.count(css(".accepted")) == 0
}

test "a cramped curve says which bets it can't offer or correct" {
  tab = open_tab("/")
  enter_guesses(tab, [0, 0, 1, 2, 3])
  tab.click(css(".ticket.first"))
  expect tab.has_text(css(".news"), "no room") and guesses(tab) == "0 0 1 2 3"
  expect tab.count(css(".progress button")) == 2
    and tab.has_text(css(".bets"), "Some bets are left out")
}

test "a curve that's only cramped in one place still has an even range, and room to lean" {
  tab = open_tab("/")
  enter_guesses(tab, [21, 120, 123, 126, 286])
  tab.click("Near or far")
  expect tickets(tab) == ["122 to 124", "under 122 or over 124"]
  enter_guesses(tab, [1, 10, 50, 99, 100])
  tab.click("A surprise")
  tab.click(css(".ticket.second"))
  expect guesses(tab) == "1 12 50 99 100" and not tab.has_text(css(".news"), "no room")
}

test "a pick that would make its bet 97 against 3 is refused" {
  tab = open_tab("/")
  enter_guesses(tab, [0, 0, 1, 2, 4])
  enter_costs(tab, "4", "9")
  tab.click("A surprise")
  expect tickets(tab) == ["none at all", "3 or more"]
  tab.click(css(".ticket.second"))
  expect guesses(tab) == "0 0 1 2 4" and tab.has_text(css(".news"), "no room")
  expect tab.texts(css(".order")) == ["Order 2"]
}

test "picking a ticket takes back her acceptance, even if the curve has no room" {
  tab = open_tab("/")
  enter_guesses(tab, [0, 0, 1, 2, 3])
  tab.click(fair)
  tab.click("Over or under, accepted")
  tab.click(css(".ticket.first"))
  expect tab.count(css(".accepted")) == 0
}

test "a bet that can't be split exactly shows each ticket's own chance" {
  tab = open_tab("/")
  enter_guesses(tab, [1, 5, 25, 45, 50])
  tab.click("A slow season")
  expect tickets(tab) == ["13 or fewer", "14 to 25"]
  expect tab.texts(css(".odds")) == ["26% chance", "24% chance"]
}

test "a pick on a bet that another tab has outdated doesn't say that there's no room" {
  tab = open_tab("/")
  enter_guesses(tab, [0, 0, 1, 4, 5])
  change_unheard(tab, `"at_most":1}`, `"at_most":3}`)
  tab.click(css(".ticket.second"))
  expect guesses(tab) == "0 0 3 4 5" and not tab.has_text(css(".news"), "no room")
}

test "a click that ends her typing doesn't pick the ticket that takes the place of hers" {
  tab = open_tab("/")
  tab.type("Middle", "150")
  expect tickets(tab) == ["120 or fewer", "121 or more"]
  tab.click(css(".ticket.second"))
  expect guesses(tab) == "20 70 150 200 300"
}

test "no answer changes anything, if its bet has changed since she saw it" {
  set_time_limit(120s)
  (tab, is_typed) = (open_tab("/"), each(true, false))
  enter(tab, "Low", "150")
  if not is_typed { tab.click(fair) }
  changed = tab.stored(:local, "shop")
  for number in 1..=5 {
    for answer in [".ticket.first", ".ticket.second", ".bets .primary"] {
      tab.store(:local, "shop", none)
      tab.reload()
      tab.click(css(".progress button:nth-child({number})"))
      if is_typed { tab.type("Low", "150") } else { save_unheard(tab, changed) }

      tab.click(css(answer))
      expect tab.stored(:local, "shop") == changed
      expect tab.has_text(css(".toasts"), "your answer wasn't counted")
    }
  }
}

test "a double click on a ticket leans the curve once" {
  tab = open_flat()
  tab.double_click(css(".ticket.second"))
  expect guesses(tab) == "1 14 60 94 100"
}

test "the reply shows what a pick did, even if only the other ticket has changed" {
  tab = open_tab("/")
  enter_guesses(tab, [1, 10, 50, 99, 100])
  tab.click("A surprise")
  tab.click(css(".ticket.second"))
  expect tab.texts(css(".news")) == [
    "The chance of “100 or more” is now 10%, against 8.2% for “10 or fewer”, so the bet has moved. Is it fair now?",
  ]
}

test "the reply gives both chances for a bet that's then left out" {
  tab = open_tab("/")
  enter_guesses(tab, [4, 4, 5, 7, 11])
  tab.click("A busy season")
  tab.click(css(".ticket.first"))
  expect tab.texts(css(".news")) == [
    "The chance of “exactly 6” is now 30%, against 20% for “7 or more”. “A busy season” can't be made even any more.",
  ]
}

test "a pick that leaves its bet with no even version says what it did" {
  tab = open_tab("/")
  enter_guesses(tab, [21, 58, 60, 63, 72])
  tab.click("A slow season")
  tab.click(css(".ticket.second"))
  expect tab.texts(css(".news")) == [
    "The chance of “exactly 60” is now 30%, against 20% for “59 or fewer”. “A slow season” can't be made even any more.",
  ]
}

fn saved_curve(tab: BrowserTab) -> Curve {
  saved = tab.stored(:local, "shop") else panic("nothing is saved")
  Curve(json.decode<Shop>(saved).products[0].sketch)
}

// Guesses this close are where picks are refused, and bets are left out.
test "every pick is answered with what became of it" {
  set_time_limit(120s)
  middle = 1 + each(1..4)
  high = middle + each(1..4)
  tab = open_tab("/")
  enter_guesses(tab, [0, 1, middle, high, high + each(1..4)])

  // With the others accepted, there may be no bet to put in place of one that's left out.
  bets = tab.count(css(".progress button"))
  for _ in 0..bets { tab.click(fair) }
  before = saved_curve(tab)
  for i, bet in Kind.all.filter_map(kind => even_bet(before, kind)) {
    for (ticket, hers, other) in [
      ("first", bet.first, bet.second),
      ("second", bet.second, bet.first),
    ] {
      tab.click(css(".progress button:nth-child({i + 1})"))
      side = tab.texts(css(".ticket.{ticket} strong"))[0]
      curve = tab.attribute(css("#curve .line"), "d")
      tab.click(css(".ticket.{ticket}"))
      has_moved = tab.attribute(css("#curve .line"), "d") != curve
      leaned = saved_curve(tab)
      (ahead, behind) = (words.percent(hers.chance(leaned)), words.percent(other.chance(leaned)))
      both = "“{side}” is now {ahead}, against {behind} for “{words.side(other)}”"
      expect tab.has_text(css(".bets"), if has_moved { both } else { "no room" })
      tab.click("Undo")
    }
  }
}

test "a pick that was refused doesn't halve the step of the next" {
  tab = open_tab("/")
  enter_guesses(tab, [0, 0, 1, 500, 1000])
  tab.click(css(".ticket.first"))
  expect tab.has_text(css(".news"), "no room")
  tab.click(css(".ticket.second"))
  expect guesses(tab) == "0 0 61 606 1000"
}

type Distraction = refused_pick | undone_pick | pick_on_another_bet | pick_on_a_twin

fn distract(tab: BrowserTab, distraction: Distraction) {
  match distraction {
    :refused_pick => {
      enter_guesses(tab, [0, 500, 998, 999, 1000])
      tab.click(css(".ticket.second"))
    }
    :undone_pick => {
      tab.click(css(".ticket.second"))
      tab.click("Undo")
    }
    :pick_on_another_bet => {
      enter_guesses(tab, [21, 58, 60, 63, 72])
      tab.click("A slow season")
      tab.click(css(".ticket.second"))
    }
    :pick_on_a_twin => {
      for name in ["Hats", "Gloves"] {
        tab.click("New product")
        enter(tab, "Product name", name)
        tab.click(css(".ticket.second"))
      }

      tab.click(role(:tab, "Hats"))
      tab.click("Over or under")
    }
  }
}

test "a step is a full one, as after a reload, unless this very bet has just leaned the curve" {
  distraction = Distraction.all[each(0..4)]
  results = [false, true].map(is_reloaded => {
    tab = open_tab("/", browser: "{is_reloaded}")
    distract(tab, distraction)
    if is_reloaded { tab.reload() }
    tab.click(css(".ticket.first"))
    guesses(tab)
  })

  expect results[0] == results[1]
}

test "a pick doesn't leave its bet even, though Low is next to Fewest" {
  tab = open_tab("/")
  quantities = each([0, 0, 150, 300, 500], [137, 139, 488, 649, 1537])
  enter_guesses(tab, quantities)
  tab.click(css(".ticket.second"))
  opening = "The chance of “{quantities[2] + 1} or more” is now "
  reply = tab.texts(css(".news"))[0].strip_prefix(opening) else panic("it names her ticket first")
  expect reply.cut('%').0.to_float() is some(percent) and 55.0 < percent <= 70.0
}

test "a curve with two humps leans toward near, and then half as far back" {
  tab = open_sleds()
  tab.click("Near or far")
  tab.click(css(".ticket strong", text: "23 to 119"))
  expect tab.has_text(css(".news"), "“23 to 119” is now 59.8%, against 40.2%")
  tab.click(css(".ticket strong", text: "under 26 or over 113"))
  expect tab.has_text(css(".news"), "“under 26 or over 113” is now 54.5%, against 45.5%")
  expect guesses(tab) == "0 15 44 136 170" and tab.texts(css(".order")) == ["Order 40"]
  expect added(tab) == ["25% 24", "35% 30", "65% 97", "75% 117"]
}
