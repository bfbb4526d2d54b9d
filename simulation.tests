import ./display { Label }

fn started(take driver: SimulatedDriver) -> SimulatedDriver {
  var running = take driver
  expect running.start() is :ready(_)
  running.set_layout(Layout { rows: 1, columns: 8 })
  running
}

test "the driver draws its regions on the board" {
  var driver = started(SimulatedDriver())
  name = driver.open(Area { row: 0, column: 0, width: 5 })
  score = driver.open(Area { row: 0, column: 5, width: 3 })
  driver.show(name, :text(Label("HOME")))
  driver.show(score, :number(9))
  expect driver.add(score, 3) == 12 and driver.content(score) == :number(12)
  expect driver.board.lines() == ["HOME  12"]

  driver.close(name)
  expect driver.board.lines() == ["      12"]
}

test "a driver that hasn't been started answers no call" {
  var driver = SimulatedDriver()
  expect driver.brightness() fails Crash {}
}

test "a new start resets the board, and refuses the old handles" {
  var driver = started(SimulatedDriver())
  area = Area { row: 0, column: 0, width: 2 }
  old_handle = driver.open(area)
  driver.show(old_handle, :number(7))
  driver.sound_horn(5, :goal)

  expect driver.start() == :ready(5)
  expect driver.layout() == display.default_layout
  expect driver.board.lines().all(line => line.is_blank())
  _ = driver.open(area)
  expect driver.content(old_handle) fails Refusal.unknown_region
}
