import ./entries
import ../rules/sketch { max_quantity }

pub view ItemsField(label: Str, items: Int, fewest: Int, on.change: Int) {
  <label>
    {label}
    <input
      inputmode="numeric"
      value="{items}"
      on.change={on.change(entries.whole_number(label, value, fewest, max_quantity) else return)}
    />
  </label>
}
