import ../rules/samples { WideEdit, wide }

fn dragged(start: Sketch, index: Size, across: F64) -> Sketch {
  from = Spot { x: 50.0, height: 50.0 }
  Drag { pointer: 1, index, from, to: Spot { ..from, x: from.x + across }, start }.sketch(
    Axis.around(start, start.most())
  )
}

test "a press changes nothing, and a long drag stops at the chart's edge" (
  scale: u8,
  edits: List<WideEdit>,
) {
  sketch = wide(scale, edits)
  axis = Axis.around(sketch, sketch.most())
  for index in 0..sketch.points.size {
    expect dragged(sketch, index, 0.0) == sketch
    expect dragged(sketch, index, -200.0).fewest() == axis.from
    expect dragged(sketch, index, 200.0).most() == axis.to
  }
}
