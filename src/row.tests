import ./geometry { Face, Millimeters }
import ./testing/patches { placed, span }

fn member(name: Str, face: Face, u: Span, v: Span) -> Sensor {
  Sensor { ..placed(name, face, u, v), row: "a" }
}

test "on every face, a row moves along the axis that it names, and nothing else changes" {
  (face, first, second) = each(
    (Face.left, Direction.y, Direction.z),
    (Face.right, Direction.y, Direction.z),
    (Face.front, Direction.x, Direction.z),
    (Face.back, Direction.x, Direction.z),
    (Face.bottom, Direction.x, Direction.y),
    (Face.top, Direction.x, Direction.y),
  )
  entry = placed("a", face, span(3, 9), span(2, 8))
  expect Row { count: 3, along: first, pitch_mm: 9.6 }.sensors(entry) == [
    member("a.1", face, span(3, 9), span(2, 8)),
    member("a.2", face, span(12.6, 18.6), span(2, 8)),
    member("a.3", face, span(22.2, 28.2), span(2, 8)),
  ]
  expect Row { count: 2, along: second, pitch_mm: 6.001 }.sensors(entry) == [
    member("a.1", face, span(3, 9), span(2, 8)),
    member("a.2", face, span(3, 9), span(8.001, 14.001)),
  ]
}

test "the longest row doesn't drift" {
  entry = placed("a", :top, span(0, 0.1), span(2, 8))
  sensors = Row { count: 100, along: :x, pitch_mm: 0.1 }.sensors(entry)
  expect sensors.size == 100 and sensors[99] == member("a.100", :top, span(9.9, 10), span(2, 8))
}

test "a pitch that's too large to add overhangs, except in a row of one" {
  entry = placed("a", :top, span(3, 9), span(2, 8))
  row = Row { count: 1, along: each(:x, :y), pitch_mm: Millimeters.units(Int.max_value()) }
  expect row.sensors(entry) == [member("a.1", :top, span(3, 9), span(2, 8))]
  expect Row { ..row, count: 2 }.sensors(entry) fails :overhang("a.2", :top)
}
