fn at(row: Int, column: Int, width: Width) -> Area { Area { row, column, width } }

test "regions may touch, but not overlap or leave the layout" {
  var configuration = Configuration()
  _ = configuration.open(at(0, 4, 4))
  expect configuration.open(each(at(0, 1, 4), at(0, 7, 1), at(0, 0, 16))) fails :overlap
  expect configuration.open(each(at(0, 29, 4), at(8, 0, 1), at(0, 63, 16))) fails :outside_layout
  for area in [at(0, 0, 4), at(0, 8, 1), at(1, 4, 4), at(7, 28, 4)] { _ = configuration.open(area) }
  expect configuration.region_count() == 5
}

test "a layout can shrink to the open regions, and no further" {
  var configuration = Configuration()
  configuration.set_layout(Layout { rows: 64, columns: 64 })
  corner = configuration.open(at(63, 48, 16))
  expect configuration.set_layout(Layout { rows: 63, columns: 64 }) fails :outside_layout
  expect configuration.set_layout(Layout { rows: 64, columns: 63 }) fails :outside_layout
  expect configuration.set_layout(Layout { rows: 64, columns: 64 }) succeeds
  _ = configuration.close(corner)
  expect configuration.set_layout(Layout { rows: 1, columns: 1 }) succeeds
}

test "a closed region's handle doesn't reach the region that takes its place" {
  var configuration = Configuration()
  closed = configuration.open(at(0, 0, 2))
  if each(true, false) { _ = configuration.close(closed) } else { configuration.reset() }
  reopened = configuration.open(at(0, 0, 2))
  expect reopened.slot == closed.slot
  expect configuration.show(closed, :number(1)) fails :unknown_region
  expect configuration.close(closed) fails :unknown_region
  expect configuration.content(reopened) == :blank
}

test "points are added only to a number, and only if the total fits" {
  var configuration = Configuration()
  score = configuration.open(at(0, 0, 2))
  expect configuration.add(score, 1) fails :not_a_number
  _ = configuration.show(score, :number(98))
  expect configuration.add(score, 1).0 == 99
  expect configuration.add(score, each(1, -109, Int.max_value())) fails :does_not_fit
  expect configuration.add(score, -108).0 == -9
}

test "a steady turnover of regions needs no more slots" {
  var configuration = Configuration()
  for _ in 0..1000 { _ = configuration.close(configuration.open(at(0, 0, 1))) }
  expect configuration.slots.size == 1 and configuration.region_count() == 0
}
