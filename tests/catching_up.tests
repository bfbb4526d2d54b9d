// Makes updates during a replay, and watches the board catch up.

import scoreboard_shadow { Step }
import ../simulation { Fault }
import ./grids { numbers_on, the_200 }

test "an update of 50 adds finishes a replay of 200 regions, and the alarm sounds" {
  short_lives = List.filled(3, Fault { after_calls: 2500, kind: :before_command })
  pace = each(8, Int.max_value())
  var (shadow, regions) = the_200.crashed(:before_command, pace, short_lives)
  shadow.sound_horn(:alarm)
  expect shadow.queue_size() == if pace == 8 { 395 } else { 0 }

  _ = shadow.update(regions[..50].map(region => Step.add(region, 1)))
  expect shadow.phase == :healthy and shadow.crash_count == 1
  expect numbers_on(shadow.driver.board) == List.filled(50, 1) + List.filled(150, 0)
  expect shadow.driver.board.blasts == [:alarm]
}

test "an update shortens the queue by the pace for each step, and an empty one counts as one" {
  var (shadow, regions) = the_200.crashed(:before_command, 2)
  expect not shadow.poll() and shadow.queue_size() == 400
  _ = shadow.update(regions[..50].map(region => Step.add(region, 1)))
  expect shadow.queue_size() == 300
  _ = shadow.update([])
  expect shadow.queue_size() == 298
  _ = shadow.update([:sound_horn(:goal)])
  expect shadow.queue_size() == 296
  _ = shadow.add(regions[0], 1)
  expect shadow.queue_size() == 295
  expect numbers_on(shadow.driver.board) == List.filled(200, 0) and shadow.driver.board.blasts == []
}
