import test_tabs { css, open_blank_tab, open_tab }
import ../reading { guesses }
import ../steps { enter, open_sleds }

test "an amount may have a dollar sign and thousands" {
  for typed in ["$4.50", "4.5", " $ 4.50 ", "+4.50", "٤٫٥", "＄４.５０"] {
    expect read_money(typed, false) == Money.units(450)
  }

  for typed in ["2,100", "$2,100", "$2,100.00", "2100", "2100."] {
    expect read_money(typed, each(false, true)) == Money.units(210_000)
  }

  for typed in [
    "", "$", ".", "$$4", "4$", "9,50", "0,500", ",500", "1,,000", "2,1000", "2.100", "4.5.0",
  ] {
    expect read_money(typed, false) is none
  }
}

test "every number reads back as the page writes it" (dollars: u32, cents: u8) {
  grouped = Int(dollars).with_commas()
  expect read_whole_number(grouped) == Int(dollars)
  expect read_money("${grouped}.{Int(cents % 100).zero_pad(2)}", each(false, true))
    == Money.units(100 * Int(dollars) + cents % 100)
}

test "a leftover can be typed with a dollar sign or a comma" with test_tabs {
  (tab, (typed, shown)) = (open_tab("/"), each(("$4.50", "4.50"), ("2,100", "2100.00")))
  enter(tab, "Each leftover", typed)
  expect tab.value("Each leftover") == shown
  tab.reload()
  expect tab.value("Each leftover") == shown
}

test "a decimal comma is taken from someone whose language has one" with test_tabs {
  tab = open_blank_tab()
  tab.set_language("de")
  tab.visit("/")
  enter(tab, "Each leftover", "9,50")
  expect tab.value("Each leftover") == "9.50"
}

test "a money field that refuses her text says what it takes" with test_tabs {
  (tab, field) = (open_tab("/"), each("Each leftover", "Each missed sale"))
  tab.type(field, each("9,50", "-1", "$100,000.01", ""))
  tab.press(each("enter", "tab"))
  expect tab.has_text(css(".toasts"), "{field}: ")
  expect tab.has_text(css(".toasts"), "Enter an amount from $0 to $100,000, such as 4.50.")
  expect [tab.value("Each leftover"), tab.value("Each missed sale")] == ["9.00", "21.00"]
  expect tab.is_disabled("Undo")
}

test "so does each field of the sketch" with test_tabs {
  tab = open_sleds()
  (field, most) = each(
    ("Middle", "100,000"),
    ("Quantity of added point 1", "100,000"),
    ("Percent of added point 1", "100"),
  )
  before = tab.value(field)
  enter(tab, field, "12.5")
  expect tab.has_text(
    css(".toasts"),
    "{field}: “12.5” isn't valid. Enter a whole number from 0 to {most}.",
  )
  expect tab.value(field) == before and tab.is_disabled("Undo")
  enter(tab, "Most", "1,000")
  expect guesses(tab) == "0 14 44 138 1000"
}

test "a guess may be grouped in lakhs, and a blank or a long text isn't quoted" with test_tabs {
  tab = open_tab("/")
  enter(tab, "Most", "1,00,000")
  expect guesses(tab) == "20 70 120 200 100000"
  for (typed, called) in [("", "A blank"), ("about seventy or maybe eighty", "That")] {
    enter(tab, "Low", typed)
    notice = "Low: {called} isn't valid. Enter a whole number from 0 to 100,000."
    expect tab.has_text(css(".toasts"), notice) and tab.value("Low") == "70"
  }
}
