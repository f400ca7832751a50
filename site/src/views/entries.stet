// Reads the numbers that she types. Stet's own number fields can't take "$4.50", and don't say what
// they would take.
import browser
import unicode
import widgets/toasts
import ../rules/costs { Money }

// These two return none, and tell her what the field takes, if they refuse her text.
pub fn whole_number(label: Str, typed: Str, from: Int, to: Int) -> Int? {
  if read_whole_number(typed) is some(number) and from <= number <= to { return number }
  refuse(label, typed, "a whole number from {from.with_commas()} to {to.with_commas()}")
  none
}

pub fn money(label: Str, typed: Str, max_cents: Int) -> Money? {
  // Where people write 9,50, a phone's keypad may have no other decimal mark.
  has_decimal_comma = typed.has(',') and NumberFormat(navigator.language).format(0.5).has(',')
  if read_money(typed, has_decimal_comma) is some(amount) and 0 <= amount.units <= max_cents {
    return amount
  }

  refuse(label, typed, "an amount from $0 to ${(max_cents / 100).with_commas()}, such as 4.50")
  none
}

fn refuse(label: Str, typed: Str, wanted: Str) {
  entry = match typed.trim().char_count() {
    0 => "A blank"
    1..=20 => "“{typed.trim()}”"
    else => "That"
  }

  toasts.show("{label}: {entry} isn't valid. Enter {wanted}.", kind: :error, duration: 10s)
}

fn read_whole_number(typed: Str) -> Int? { (try ungrouped(in_ascii(typed))).to_int() }

fn read_money(typed: Str, has_decimal_comma: Bool) -> Money? {
  text = in_ascii(typed)
  digits = (text.strip_prefix("$") else text).trim()
  (whole, fraction) = if has_decimal_comma
      and digits.cut_last(',') is (before, some(after))
      and after.size <= 2 {
    (before, some(after))
  } else {
    digits.cut('.')
  }

  dollars = try ungrouped(whole)
  cents = fraction else return Money.read(dollars)

  // "2.100" may be meant as thousands, so it isn't read as 2.10.
  if cents.size > 2 { return none }
  Money.read("{dollars}.{cents}")
}

// Her keyboard may have digits and marks of its own.
fn in_ascii(typed: Str) -> Text {
  var text = ""
  for char in unicode.nfkc(unicode.trim(typed)).replace("٫", ".").replace("٬", ",").chars {
    if unicode.digit_value(char) is some(digit) {
      text.add("{digit}")
    } else {
      text.push_char(char)
    }
  }

  text
}

// Takes out the commas of "2,100" or "1,00,000". Those of "9,50" or "0,500" can't mark thousands.
fn ungrouped(digits: Str) -> Text? {
  groups = digits.split(',').list()
  last = groups.size - 1
  is_grouped = 1 <= groups[0].size <= 3 and not groups[0].starts_with("0")
  if last > 0 and not (is_grouped and groups[last].size == 3) { return none }
  if last > 1 and not groups[1..last].all(group => 2 <= group.size <= 3) { return none }
  groups.join("")
}
