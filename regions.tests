import ./tests/helpers { at }

const layout = display.default_layout

test "regions may touch, but not overlap or leave the layout" {
  var regions = Regions()
  _ = regions.open(at(0, 4, 4), layout)
  expect regions.open(each(at(0, 1, 4), at(0, 7, 1), at(0, 0, 16)), layout) fails :overlap
  expect regions.open(each(at(0, 29, 4), at(8, 0, 1), at(0, 63, 16)), layout) fails :outside_layout
  for area in [at(0, 0, 4), at(0, 8, 1), at(1, 4, 4), at(7, 28, 4)] {
    _ = regions.open(area, layout)
  }

  expect regions.count() == 5
}

test "a layout can shrink to the open regions, and no further" {
  var regions = Regions()
  whole = Layout { rows: 64, columns: 64 }
  corner = regions.open(at(63, 48, 16), whole)
  expect regions.check_layout(whole, Layout { rows: 63, columns: 64 }) fails :outside_layout
  expect regions.check_layout(whole, Layout { rows: 64, columns: 63 }) fails :outside_layout
  expect regions.check_layout(whole, whole) succeeds
  regions.close(corner)
  expect regions.check_layout(whole, Layout { rows: 1, columns: 1 }) succeeds
}

test "a closed region's handle doesn't reach the region that takes its place" {
  var regions = Regions()
  closed = regions.open(at(0, 0, 2), layout)
  if each(true, false) { regions.close(closed) } else { regions.clear() }
  reopened = regions.open(at(0, 0, 2), layout)
  expect reopened.slot == closed.slot
  expect regions.show(closed, :number(1)) fails :unknown_region
  expect regions.close(closed) fails :unknown_region
  expect regions.content(reopened) == :blank
}

test "points are added only to a number, and only if the total fits" {
  var regions = Regions()
  score = regions.open(at(0, 0, 2), layout)
  expect regions.add(score, 1) fails :not_a_number
  regions.show(score, :number(98))
  expect regions.add(score, 1) == 99
  expect regions.add(score, each(1, -109, Int.max_value())) fails :does_not_fit
  expect regions.add(score, -108) == -9
}

test "a steady turnover of regions needs no more slots" {
  var regions = Regions()
  for _ in 0..1000 { regions.close(regions.open(at(0, 0, 1), layout)) }
  expect regions.slots.size == 1 and regions.count() == 0
}
