// A percent that's typed says just what she means. So unlike one that's dragged, it may pass other
// points, and it's never swapped for the nearest that would fit.
import ./curve { Curve }
import ./sketch { Percent, Point, Sketch }

// `point_gone` is for a point that another tab has just moved or removed.
pub type Refusal = taken | no_room | point_gone

// Her sketch, with an added point at another percent.
pub fn with_percent(sketch: Sketch, index: Size, percent: Percent) -> Sketch fails Refusal {
  require index < sketch.points.size and sketch.points[index].guess() is none
  spec others = sketch.points.without(index)
  claim never panics

  // It's taken exactly, and moves no other point.
  claim if succeeds {
    any i, point in result.points {
      point.percent == percent and result.points.without(i) == others
    }
  }

  claim (fails Refusal.taken) == others.any(other => other.percent == percent)

  // Any other percent is between two points, and is refused only if they have no free quantity.
  claim every i in 1..others.size {
    if others[i - 1].percent < percent < others[i].percent {
      succeeds == (others[i - 1].at_most + 1 < others[i].at_most)
        and (succeeds or (fails Refusal.no_room))
    }
  }

  // It keeps its quantity, unless it has passed a point. Then no free one was nearer its percent.
  claim if succeeds {
    every i, point in result.points {
      if point.percent == percent and i == index {
        point.at_most == sketch.points[index].at_most
      } else if point.percent == percent {
        every free in others[i - 1].at_most + 1..others[i].at_most {
          miss(sketch, point.at_most, percent) <= miss(sketch, free, percent)
        }
      }
    }
  }

  var changed = copy sketch
  changed.remove(index)
  if changed.points.any(other => other.percent == percent) { fail Refusal.taken }
  wanted = if sketch.points[index - 1].percent < percent < sketch.points[index + 1].percent {
    Point { ..sketch.points[index], percent }
  } else {
    Curve(sketch).point_at(percent)
  }

  if changed.add(wanted) is none { fail Refusal.no_room }
  changed
}

// How far her curve is from a percent at this quantity, in millionths.
spec fn miss(sketch: Sketch, quantity: Int, percent: Int) -> Int {
  (Curve(sketch).at_most(quantity) - percent * 10_000).abs()
}
