import ./vector { Vector }

const flag = Sign([:top_spoke, :bottom_spoke, :upper_right_curve, :left_hook])

expect flag.description() == "top spoke, bottom spoke, upper right curve, left hook"
expect flag.turned() == Sign([:right_spoke, :left_spoke, :lower_right_curve, :left_hook])
expect flag.flipped() == Sign([:top_spoke, :bottom_spoke, :upper_left_curve, :left_hook])
expect flag.turned(quarters: 4) == flag

test "a stroke turns and flips as its picture would" {
  stroke = each(Stroke.all)
  middle = stroke.point_at(0.5)
  expect stroke.is_mark() == (middle.y.abs() > 1.1)
  if stroke.is_mark() {
    expect stroke.turned() == stroke and stroke.flipped() == stroke
  } else {
    expect stroke.turned().point_at(0.5).distance_to(Vector(-middle.y, middle.x)) < 0.001
    expect stroke.flipped().point_at(0.5).distance_to(Vector(-middle.x, middle.y)) < 0.001
  }
}

// A screen reader and the other tests know a stroke only by its name.
test "a stroke lies where its name says" {
  stroke = each(Stroke.all)
  name = stroke.label()
  middle = (stroke.point_at(0.25) + stroke.point_at(0.75)) / 2.0
  is_high = ["top", "upper", "roof", "accent", "above"].any(word => name.contains(word))
  is_low = ["bottom", "lower", "floor", "hook", "beneath"].any(word => name.contains(word))
  expect (middle.x < -0.1, middle.x > 0.1) == (name.contains("left"), name.contains("right"))
  expect (middle.y < -0.1, middle.y > 0.1) == (is_high, is_low)
  expect (stroke.course is :arc(_, _, _, _))
    == ["curve", "hook", "ring"].any(it => name.contains(it))
}

test "a sign is inked with all of its strokes, and no others" (sign: Sign) {
  expect Stroke.all.filter(stroke => sign.path().contains(stroke.path())) == sign.strokes()
}

expect Stroke.right_hook.path()
  == "M0.800 1.400A0.8 0.8 0 0 1 0.566 1.966A0.8 0.8 0 0 1 0.000 2.200"

// If one stroke could hide under the others, two different signs could be drawn alike. No line is
// drawn more than 0.3 wide, so none covers what's 0.15 from its middle.
test "every stroke has a part that's clear of all the others" {
  stroke = each(Stroke.all)
  others = Stroke.all.filter(other => other != stroke).flat_map(other => points_along(other))
  expect points_along(stroke).any(point => others.all(other => point.distance_to(other) > 0.15))
}

fn points_along(stroke: Stroke) -> List<Vector> {
  List.filled_by(41, step => stroke.point_at(F64(step) / 40.0))
}
