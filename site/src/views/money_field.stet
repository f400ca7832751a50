import ./entries
import ../rules/costs { Money }

// It may only be left blank if it has a `blank`, which says what that means.
pub view MoneyField(
  label: Str,
  amount: Money?,
  max_cents: Int,
  on.change: Money?,
  hint: Str? = none,
  blank: Str? = none,
  ...label,
) {
  fn enter(typed: Str) {
    if blank is not none and typed.is_blank() {
      on.change(none)
    } else {
      on.change(entries.money(label, typed, max_cents) else return)
    }
  }

  <label ...>
    {label}
    <span class="input">
      <span>"$"</span>
      <input
        inputmode="decimal"
        aria-label={label}
        placeholder={blank}
        value={amount?.text() else ""}
        on.change={enter(value)}
      />
    </span>
    if hint is some(words) { <small>{words}</small> }
  </label>
}
