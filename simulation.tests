import ./display { Label }

fn started(take driver: SimulatedDriver) -> SimulatedDriver {
  var running = take driver
  expect running.start() is :ready(_)
  running.set_layout(Layout { rows: 1, columns: 8 })
  running
}

test "the driver draws its regions on the board" {
  var driver = started(SimulatedDriver())
  name = driver.open(Area { row: 0, column: 0, width: 5 })
  score = driver.open(Area { row: 0, column: 5, width: 3 })
  driver.show(name, :text(Label("HOME")))
  driver.show(score, :number(9))
  expect driver.add(score, 3) == 12 and driver.content(score) == :number(12)
  expect driver.board.lines() == ["HOME  12"]

  driver.close(name)
  expect driver.board.lines() == ["      12"]
}

test "a driver that hasn't been started answers no call" {
  var driver = SimulatedDriver()
  expect driver.brightness() fails Crash {}
}

test "a new start resets the board, and refuses the old handles" {
  var driver = started(SimulatedDriver())
  area = Area { row: 0, column: 0, width: 2 }
  old_handle = driver.open(area)
  driver.show(old_handle, :number(7))
  driver.sound_horn(5, :goal)

  expect driver.start() == :ready(5)
  expect driver.layout() == display.default_layout
  expect driver.board.lines().all(line => line.is_blank())
  _ = driver.open(area)
  expect driver.content(old_handle) fails Refusal.unknown_region
}

test "a crashed call may or may not have reached the board" {
  (kind, brightness) =
    each((FaultKind.before_command, 100), (FaultKind.wild_writes, 1), (FaultKind.before_reply, 40))
  var driver = started(SimulatedDriver([Fault { after_calls: 2, kind }]))
  expect driver.set_brightness(40) fails Crash {}
  expect driver.board.brightness == brightness
}

test "a fault that strikes a call is a crash, even if the call would have been refused" {
  var driver = started(SimulatedDriver([Fault { after_calls: 2, kind: each(FaultKind.all) }]))
  expect driver.open(Area { row: 1, column: 0, width: 1 }) fails Crash {}
}

test "a crashed driver stays down until its replacement has loaded" {
  fault = Fault { after_calls: 2, kind: each(FaultKind.all), loading_polls: 2 }
  var driver = started(SimulatedDriver([fault]))
  expect driver.layout() fails Crash {}
  for _ in 0..2 {
    expect driver.start() == :loading
    expect driver.sound_horn(1, :goal) fails Crash {}
  }

  expect driver.start() == :ready(0)
  expect driver.board == Board() and driver.faults_left() == 0
}

test "a driver can crash as it starts" {
  var driver = SimulatedDriver([Fault { after_calls: 0, kind: each(FaultKind.all) }])
  expect driver.start() fails Crash {}
  expect driver.start() == :ready(0)
}

test "random faults come in every kind, both close together and far apart" {
  faults = random_faults(1, 100, 1000)
  expect faults.size == 100 and faults.all(fault => fault.after_calls <= 1000)
  expect FaultKind.all.all(kind => faults.any(fault => fault.kind == kind))
  expect faults.count(fault => fault.after_calls <= 8) >= 10
  expect faults.count(fault => fault.after_calls > 500) >= 10
  expect random_faults(1, 3, 0).all(fault => fault.after_calls == 0)
}

test "a held picture outlives its driver, and any that die as they start behind it" {
  kind = each(FaultKind.before_command, FaultKind.before_reply)
  var driver =
    started(SimulatedDriver([Fault { after_calls: 5, kind }, Fault { after_calls: 0, kind }]))
  score = driver.open(Area { row: 0, column: 0, width: 2 })
  driver.show(score, :number(7))
  picture = driver.board.picture()
  driver.hold_picture()
  expect driver.add(score, 1) fails Crash {}
  expect driver.start_behind_picture() fails Crash {}
  expect driver.start_behind_picture() == :ready(0)
  expect driver.layout() == display.default_layout and driver.board.picture() == picture

  driver.release_picture()
  expect driver.board == Board()
}

test "wild writes garble a held picture, and uncover nothing of its draft" {
  var driver = started(SimulatedDriver([Fault { after_calls: 8, kind: :wild_writes }]))
  driver.set_layout(display.default_layout)
  score = driver.open(Area { row: 2, column: 0, width: 2 })
  driver.show(score, :number(7))
  driver.hold_picture()
  driver.show(score, :number(8))
  driver.hold_picture()
  expect driver.release_picture() fails Crash {}
  expect driver.start_behind_picture() == :ready(0)
  expect driver.board.lines() == ["#####", " ####", " 7###"] and driver.board.brightness == 1
}
