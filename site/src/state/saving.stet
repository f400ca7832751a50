// The shop as the browser keeps it, which other browser tabs share, and the steps that Undo can
// take back.
import storage
import extra/undo
import ./dragging
import ./held_keys
import ../rules/shop { Shop }

live saved = storage.slot("shop", Shop.example(), on.outside_change: yield_to_other_tab())

// Each repeat of an arrow key is a step. This many lasts for about an hour of those.
var history = undo.History<Shop>.new(max_steps: 100_000)

pub live shop = @saved.value
pub live has_failed = @saved.has_failed
pub live is_unreadable = @saved.is_unreadable
pub live can_undo = @history.can_undo()
pub live can_redo = @history.can_redo()

// An Undo or a drag that began before another tab's change would erase it.
fn yield_to_other_tab() {
  @history.clear()
  dragging.cancel()
}

// A tab that was asleep may not have heard what another one saved. So it catches up as it wakes,
// and before each change.
pub fn catch_up() { @saved.read_again() }

task wake {
  loop {
    await Window.wait_for(["visibilitychange", "pageshow", "focus"])
    held_keys.let_go()
    catch_up()
  }
}

// Every change starts from this.
pub fn newest() -> Shop {
  catch_up()
  @saved.value
}

// These three return the id of a product that's now new or different, if there is one.
pub fn save(shop: Shop) -> Int? {
  if shop == @saved.value { return none }
  @history.record(@saved.value)
  store(shop)
}

pub fn go_back() -> Int? {
  var earlier = newest()
  if @history.undo(edit earlier) { store(earlier) } else { none }
}

pub fn go_forward() -> Int? {
  var later = newest()
  if @history.redo(edit later) { store(later) } else { none }
}

fn store(shop: Shop) -> Int? {
  dragging.cancel()
  changed = shop.changed_since(@saved.value)
  @saved.set(shop)
  held_keys.note_change()
  changed
}
