// The rules' values, rounded and worded for reading.
import locale
import ../rules/bets { Side }
import ../rules/curve { certain, one_percent }

const million = 1_000_000

fn rounded(number: Int, unit: Int) -> Int { (number + unit / 2) / unit }

fn tenths(count: Int) -> Text {
  whole = (count / 10).with_commas()
  if count % 10 == 0 { whole } else { "{whole}.{count % 10}" }
}

// Only what's impossible is called 0%, and only what's certain 100%.
pub fn percent(chance: Int) -> Text {
  count = rounded(chance, one_percent / 10)
  if count == 0 and chance > 0 { return "under 0.1%" }
  if count == 1000 and chance < certain { return "over 99.9%" }
  "{tenths(count)}%"
}

// A small chance is easier to picture as one in so many. One that has been rounded to no millionths
// may still be possible.
pub fn odds(chance: Int, is_possible: Bool) -> Text {
  if chance == 0 and is_possible { return "under 1 in {certain.with_commas()}" }
  if 0 < chance < one_percent {
    "1 in {rounded(certain, chance).with_commas()}"
  } else {
    percent(chance)
  }
}

pub fn items(millionths: Int) -> Text { tenths(rounded(millionths, million / 10)) }

pub fn in_cents(millionths_of_a_cent: i128) -> Int {
  Int((millionths_of_a_cent + million / 2) / million)
}

pub fn money(millionths_of_a_cent: i128) -> Text {
  cents = in_cents(millionths_of_a_cent)
  if cents == 0 and millionths_of_a_cent > 0 { return "under a cent" }
  dollars(cents)
}

pub fn dollars(cents: Int) -> Text { "${(cents / 100).with_commas()}.{(cents % 100).zero_pad(2)}" }

// A short label for an axis.
pub fn round_money(millionths_of_a_cent: Int) -> Text {
  "${locale.compact(rounded(millionths_of_a_cent, 100 * million))}"
}

pub fn side(winning: Side) -> Text {
  match winning {
    :at_most(0) => "none at all"
    :at_most(limit) => "{limit.with_commas()} or fewer"
    :over(limit) => "{(limit + 1).with_commas()} or more"
    :within(from, to) if from == to => "exactly {from.with_commas()}"
    :within(from, to) => "{from.with_commas()} to {to.with_commas()}"
    :outside(from, to) => "under {from.with_commas()} or over {to.with_commas()}"
  }
}

expect side(:at_most(0)) == "none at all" and side(:within(7, 7)) == "exactly 7"
expect [0, 499, 500, 666_667, 700_000].map(percent) == ["0%", "under 0.1%", "0.1%", "66.7%", "70%"]
expect [999_499, 999_500, certain].map(percent) == ["99.9%", "over 99.9%", "100%"]
expect items(1_234_950_000) == "1,235"
expect money(123_404_500_000) == "$1,234.05" and money(1) == "under a cent"
expect [4000, 25_000].map(chance => odds(chance, true)) == ["1 in 250", "2.5%"]
expect odds(0, false) == "0%" and odds(0, true) == "under 1 in 1,000,000"
