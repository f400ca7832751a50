// The point that's being dragged. A drag shows as it goes, but isn't saved until it's let go, which
// is one of the edits in point_edits.stet.
import ../drawing/drag { Drag, Spot }
import ../rules/sketch { Point, Sketch }

pub var held: Drag? = none

// A second finger is ignored while the first holds a point.
pub fn grab(pointer: Int, sketch: Sketch, index: Size, spot: Spot) {
  if @held is none {
    @held = Drag { pointer, index, from: spot, to: spot, start: sketch }
  }
}

// It does nothing if the sketch has no room for the point.
pub fn grab_new(pointer: Int, take sketch: Sketch, point: Point, spot: Spot) {
  index = sketch.add(point) else return
  grab(pointer, sketch, index, spot)
}

pub fn is_by(pointer: Int) -> Bool { @held?.pointer == pointer }

pub fn move_to(pointer: Int, spot: Spot) {
  if @held is some(held) and held.pointer == pointer { @held = Drag { ..held, to: spot } }
}

pub fn cancel() { @held = none }
