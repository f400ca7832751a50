// The parts that every chart has. A chart's shapes are an SVG that stretches to fit, and its words
// and handles are placed over that by percents, so they keep their size on any screen.
import ../drawing/axis { round_step }
import ../state/dragging
import ../state/shown

// The quantity that's being pointed at, or that the keys have reached, in any of the charts.
var pointed_at: Int? = none

live probe: Int? = if dragging.held is none
    and @pointed_at is some(quantity)
    and shown.axis.has(quantity) {
  quantity
} else {
  none
}

fn point_at(pointer: PointerEvent) {
  @pointed_at = shown.axis.quantity_at(100.0 * pointer.x / pointer.width)
}

fn step_along(key: KeyEvent) {
  // A point on the curve has its own use for the arrows.
  if not key.target_is_self or key.ctrl or key.meta or key.alt { return }
  (from, to) = (shown.axis.from, shown.axis.to)
  quantity = @probe else shown.stock
  step = if key.shift { round_step(max((to - from) / 1000, 10)) } else { 1 }
  wanted = match key.key {
    "ArrowLeft" => quantity - step
    "ArrowRight" => quantity + step
    "PageDown" => quantity - shown.axis.step
    "PageUp" => quantity + shown.axis.step
    "Home" => from
    "End" => to
    else => return
  }

  @pointed_at = wanted.clamp(from, to)
  key.prevent_default()
}

// `reading` says what the chart shows at a quantity, which is her stock unless she points at
// another.
pub view Chart(title: Str, reading: view(Int), children: view(), ...figure) {
  <figure ...>
    <figcaption>
      <h3>{title}</h3>
      <p class="reading" class.probing={@probe is not none}>reading(@probe else shown.stock)</p>
    </figcaption>
    <div
      class="plot"
      role="group"
      tabindex="0"
      aria-label={title}
      on.keydown={step_along(event)}
      on.blur={@pointed_at = none}
      on.pointerenter={point_at(event)}
      on.pointermove={point_at(event)}
      on.pointerleave={@pointed_at = none}
    >
      for tick in shown.axis.ticks() {
        <div class="tick" aria-hidden="true" style.left="{shown.axis.center_of(tick)}%">
          <span>{tick.with_commas()}</span>
        </div>
      }
      if shown.axis.has(shown.stock) {
        <div class="stock-line" style.left="{shown.axis.center_of(shown.stock)}%"></div>
      }
      if @probe is some(quantity) {
        <div class="probe-line" style.left="{shown.axis.center_of(quantity)}%"></div>
      }
      children()
    </div>
  </figure>
}

// Without a label, they're hidden from screen readers.
pub view Shapes(label: Str? = none, children: view()) {
  <svg
    viewBox="0 0 100 100"
    preserveAspectRatio="none"
    role="img"
    aria-label={label}
    aria-hidden={label is none}
  >
    children()
  </svg>
}

// A line across a chart, at a percent of its height.
pub view Level(height: F64, label: Str) {
  <div class="level" aria-hidden="true" style.bottom="{height}%"><span>{label}</span></div>
}
