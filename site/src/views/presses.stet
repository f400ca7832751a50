// Going straight from typing to a press. What she typed is saved or refused first, as if she'd
// pressed Enter, and the press then acts on what she pressed, even if the saving has moved it.
import browser
import ../rules/sketch { Point, Sketch }
import ../state/desk
import ../state/shown

// Whether a field has text that hasn't been saved or refused yet.
pub var is_typing = false

// Whether a press has left the focus in that field, and its click is still to come.
var is_focus_held = false

// The page's <main>, which hears the typing and the clicks for all that's in it.
pub view Main(children: view(), ...main) {
  <main
    ...
    on.mount={listen_for_clicks()}
    on.input={@is_typing = true}
    on.change={@is_typing = false}
    on.focusout={@is_typing = false}
  >
    children()
  </main>
}

// Leaving a field saves it, or says why it's refused, just as Enter does.
fn finish_typing() {
  if document.query_selector("input:focus") is some(field) { field.blur() }
}

// The browser would save her field as the press takes the focus, and the release might then land on
// something else. So the field keeps the focus until the click has found its target, and is saved
// just before that hears it. These listeners have to come before any control's own handlers.
fn listen_for_clicks() {
  document.on_mousedown(hold_focus, capture: true)
  document.on_click(pass_focus, capture: true)
}

// A tap sends a mousedown too.
fn hold_focus(press: MouseEvent) {
  @is_focus_held = @is_typing and press.button == 0 and control_at(press) is not none
  if @is_focus_held { press.prevent_default() }
}

fn pass_focus(click: MouseEvent) {
  if not replace(edit @is_focus_held, false) { return }
  finish_typing()
  if control_at(click) is some(control) {
    control.focus(focus_visible: false, prevent_scroll: true)
  }
}

// A control that waits for the click. A field doesn't, since the press itself puts her in it.
fn control_at(event: MouseEvent) -> Element? {
  target = try event.target_element
  if target.matches("input, select") { none } else { target.closest("button, summary, label") }
}

// A drag waits for this before it measures its press, since the saving may move the chart. If it
// began first, it could redraw her field, or be ended by the saving. Returns false if there's
// nothing left to drag, because another tab had removed the product.
pub fn finish_typing_for_drag() -> Bool {
  id = desk.product.id
  finish_typing()

  // The field's handler only runs during the first wait, and what it changes is drawn in the
  // second.
  await next_draw()
  await next_draw()
  desk.product.id == id
}

// The same for a drag of a point, whose index it returns.
pub fn finish_typing_and_find(pressed: Point) -> Size? {
  before = copy shown.sketch
  if await finish_typing_for_drag() { find_again(pressed, before, shown.sketch) } else { none }
}

// If the point's percent has gone, that's what she typed over, so it's the one whose percent is
// new.
fn find_again(pressed: Point, before: Sketch, after: Sketch) -> Size? {
  after.points.find_where(point => point.percent == pressed.percent)
    else after.points.find_where(point => before.points.all(it => it.percent != point.percent))
}
