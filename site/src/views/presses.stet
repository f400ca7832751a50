// Going straight from typing to a click. The browser would save her field as the press takes the
// focus. That may move what she pressed, and the release would then land on something else. So the
// field keeps the focus until the click has found its target, and is saved just before that hears
// it.
import browser

pub var is_typing = false
var is_focus_held = false

pub fn set_typing(is_typing: Bool) { @is_typing = is_typing }

// These have to come before any control's own handlers.
pub fn listen() {
  document.on_mousedown(hold_focus, capture: true)
  document.on_click(pass_focus, capture: true)
}

// A drag calls this as it begins. Leaving a field saves it, or says why it's refused, just as Enter
// does.
pub fn finish_typing() {
  if document.query_selector("input:focus") is some(field) { field.blur() }
}

// A tap sends a mousedown too.
fn hold_focus(press: MouseEvent) {
  @is_focus_held = @is_typing and press.button == 0 and control_at(press) is not none
  if @is_focus_held { press.prevent_default() }
}

fn pass_focus(click: MouseEvent) {
  if not replace(edit @is_focus_held, false) { return }
  finish_typing()
  if control_at(click) is some(control) {
    control.focus(focus_visible: false, prevent_scroll: true)
  }
}

// A control that waits for the click. A field doesn't, since the press itself puts her in it.
fn control_at(event: MouseEvent) -> Element? {
  target = try event.target_element
  if target.matches("input, select") { none } else { target.closest("button, summary, label") }
}
