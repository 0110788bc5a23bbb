import ./geometry { Millimeters }
import ./testing/patches { placed, span }

const bar = Bar { length_mm: 1000, width_mm: 50, thickness_mm: 10 }

test "a patch may fill its face, but not pass any edge by a micrometer" {
  face = each(Face.all)
  (width, height): (Millimeters, Millimeters) = match face {
    :left | :right => (50, 10)
    :front | :back => (1000, 10)
    :bottom | :top => (1000, 50)
  }

  expect Layout(bar, [placed("a", face, span(0, width), span(0, height))]).sensors.size == 1

  (u, v) = each(
    (span(-0.001, width), span(0, height)),
    (span(0, width + 0.001), span(0, height)),
    (span(0, width), span(-0.001, height)),
    (span(0, width), span(0, height + 0.001)),
  )
  expect Layout(bar, [placed("a", face, u, v)]) fails :overhang("a", _)
}

test "patches may touch, or face each other" {
  sensors = [
    placed("a", :left, span(0, 0.3), span(0, 5)),
    placed("beside", :left, span(0.3, 6), span(0, 5)),
    placed("above", :left, span(0, 6), span(5, 10)),
    placed("opposite", :right, span(0, 6), span(0, 10)),
  ]
  expect Layout(bar, sensors).sensors.size == 4
}

test "patches that are equal, nested, crossed or share a corner are refused" {
  first = placed("a", :top, span(10, 20), span(10, 20))
  apart = placed("b", :top, span(100, 120), span(10, 20))
  (u, v) = each(
    (span(10, 20), span(10, 20)),
    (span(12, 14), span(12, 14)),
    (span(0, 30), span(0, 30)),
    (span(0, 30), span(12, 14)),
    (span(19.999, 30), span(19.999, 30)),
  )
  expect Layout(bar, [first, apart, placed("c", :top, u, v)]) fails :overlap("a", "c", :top)
}
