const right_center = Vector(1.4, 0.0)

expect spot_near(Vector(-1.4, -0.5)) == Spot { slot: 0, stroke: :top_spoke }
expect spot_near(Vector(1.4, 1.6)) == Spot { slot: 1, stroke: :ring_beneath }
expect spot_near(Vector(4.0, 0.0)) is none

test "every stroke can be tapped, even by a finger that slips" {
  stroke = each(Stroke.all)
  point = right_center + stroke.point_at(0.4)
  var gesture = Gesture(point)
  expect gesture.move_to(point + Vector(0.2, 0.0)).is_empty()
  expect gesture.tapped() == Spot { slot: 1, stroke }
}

test "tracing a stroke a little askew, from either end, draws it and no other" {
  (stroke, is_backward) = (each(Stroke.all), each(false, true))
  origin = right_center + Vector(each(-0.08, 0.08), each(-0.08, 0.08))
  var points = List.filled_by(13, at => origin + stroke.point_at(F64(at) / 12.0))
  if is_backward { points.reverse() }
  var gesture = Gesture(points[0]), traced = List<Spot>()
  for point in points { traced.append(gesture.move_to(point)) }

  expect traced == [Spot { slot: 1, stroke }] and gesture.tapped() is none
}

test "one quick sweep draws all that it runs along, and nothing that it crosses" {
  var gesture = Gesture(Vector(-3.0, 0.0))
  traced = gesture.move_to(Vector(3.0, 0.0)).map(spot => "{spot.slot} {spot.stroke.label()}")
  expect traced == ["0 left spoke", "0 right spoke", "1 left spoke", "1 right spoke"]
}
