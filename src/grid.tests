// Points along a line, evenly spaced on the chart, which don't rely on the layout's own circles.
fn points_along(line: Line) -> List<Complex> {
  last = (line.end / (1.0 + line.value)).atan()
  List.filled_by(25, step => line.point((1.0 + line.value) * (last * F64(step) / 24.0).tan()))
}

test "no line comes within the gap of another of its family, the rim or the axis" {
  min_gap: Gap = each(0.002, 0.01, 0.015, 0.025)
  traced = lay_out(min_gap).map(line => (line.family, points_along(line)))
  for index, (family, points) in traced {
    expect points.all(point => {
      (if family is :resistance { 1.0 - point.magnitude() } else { point.im }) >= min_gap
    })

    for (other_family, others) in traced[..index] {
      if other_family != family { continue }
      expect points.all(point => others.all(other => (point - other).magnitude() >= min_gap))
    }
  }
}

test "every line ends on a line that's drawn there" {
  lines = lay_out(each(0.002, 0.01, 0.015, 0.025))
  for line in lines {
    expect lines.any(other => {
      other.family != line.family and other.value == line.end and other.end >= line.value
    })
  }
}

test "a wider gap thins the grid, and keeps every major line" {
  (fine, coarse) = (lay_out(0.01), lay_out(0.025))
  expect fine.sum(line => line.end) > coarse.sum(line => line.end)
  expect fine.size >= coarse.size > 40
  expect coarse.count(line => line.is_major) == 2 * (majors.size + 1)
}
