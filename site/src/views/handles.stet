// The points on the curve, which move by the pointer or by the arrow keys.
import page
import ./chart { Shapes }
import ./presses
import ../drawing/drag { Spot }
import ../rules/sketch { Point, max_quantity }
import ../state/desk
import ../state/dragging
import ../state/point_edits
import ../state/shown

fn spot_of(pointer: PointerEvent) -> Spot {
  box = page.rect("#handles") else panic("the chart has to be there to be pointed at")
  Spot {
    x: 100.0 * (pointer.client_x - box.x) / box.width,
    height: 100.0 - 100.0 * (pointer.client_y - box.y) / box.height,
  }
}

action press_point(point: Point, pointer: PointerEvent) {
  overlap if running

  index = await presses.finish_typing_and_find(point) else return
  dragging.grab(pointer.id, desk.product.sketch, index, spot_of(pointer))
}

// It takes hold of a new point, at the percent that she saw. That lies on the curve, so adding it
// changes little.
action press_curve(pointer: PointerEvent) {
  overlap if running

  percent = spot_of(pointer).percent_on(shown.forecast.curve, shown.axis)
  if not await presses.finish_typing_for_drag() { return }
  point = shown.forecast.curve.point_at(percent)
  dragging.grab_new(pointer.id, desk.product.sketch, point, spot_of(pointer))
}

// `line` is the curve's path.
pub view Handles(line: Str) {
  <div
    id="handles"
    class.dragging={dragging.held is not none}
    // With this handler, the box goes on hearing a pointer that has left it.
    on.pointerdown={}
    on.pointermove={dragging.move_to(event.id, spot_of(event))}
    on.pointerup={release(event)}
    on.pointercancel={if dragging.is_by(event.id) { dragging.cancel() }}
  >
    <Shapes>
      <path class="grip" d={line} on.pointerdown={if event.button == 0 { press_curve(event) }}/>
    </Shapes>
    for index, point in shown.sketch.points key index { <Handle index={index} point={point}/> }
  </div>
}

// The point gets the focus even if it's new, so that the keys can go on from there.
fn release(pointer: PointerEvent) {
  if dragging.held is some(held) { Window.focus("point-{held.index}") }
  point_edits.drop_point(pointer.id)
}

view Handle(index: Size, point: Point) {
  live name = point.guess()?.label else "{point.percent}%"
  live x = shown.axis.right_of(point.at_most)

  <div
    id="point-{index}"
    class="handle"
    class.added={point.guess() is none}
    class.held={dragging.held?.index == index}
    class.quiet={point.guess() is none | some(:fewest) | some(:most)}
    class.tag-after={@x < 14.0 or (point.percent > 50 and @x < 86.0)}
    style.left="{@x}%"
    style.bottom="{point.percent}%"
    role="slider"
    tabindex="0"
    aria-label="{@name} point"
    aria-valuemin="0"
    aria-valuemax={max_quantity}
    aria-valuenow={point.quantity()}
    on.pointerdown={if event.button == 0 { press_point(point, event) }}
    on.keydown={nudge(point, event)}
  >
    <span class="tag">
      <span class="tag-name">"{@name} "</span><b>{point.quantity().with_commas()}</b>
    </span>
  </div>
}

fn nudge(point: Point, key: KeyEvent) {
  if key.ctrl or key.meta or key.alt { return }
  step = if key.shift { 10 } else { 1 }
  match key.key {
    "ArrowLeft" => point_edits.set_quantity(point, point.quantity() - step)
    "ArrowRight" => point_edits.set_quantity(point, point.quantity() + step)
    "ArrowUp" => point_edits.lift_point(point, point.percent + step)
    "ArrowDown" => point_edits.lift_point(point, point.percent - step)

    // The next point takes over the focus, so a key that's held would remove that one too.
    "Delete" | "Backspace" => if not key.repeat { point_edits.remove_point(point) }
    else => return
  }

  key.prevent_default()
}
