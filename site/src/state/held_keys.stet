// A key that's held down changes the shop as often as a drag does, so a full search for the best
// orders has to wait until it's let go.

// Whether any key is being held down now.
var is_repeating = false

// Whether the shop has changed while it was. A held key may change nothing, as when it reads along
// a chart, and then the orders have to stay those of the full search.
pub var has_changed_shop = false

pub fn note_repeat() { @is_repeating = true }

pub fn note_change() { @has_changed_shop = @is_repeating }

pub fn let_go() { (@is_repeating, @has_changed_shop) = (false, false) }
