fn drained(edit replay: Replay) -> List<Change> {
  var calls = List<Change>()
  while replay.next() is some(call) { calls.push(call) }
  calls
}

test "a replay sends the regions that were open when it began, and skips blank content" {
  layout = Layout { rows: 4, columns: 8 }
  areas = List.filled_by(4, row => Area { row, column: 0, width: 2 })
  var live = Regions(), replay = Replay()
  handles = areas.map(area => live.open(area, layout))
  for handle in handles[1..] { live.show(handle, :number(7)) }
  live.close(handles[1])
  live.close(handles[3])

  // An earlier replay leaves nothing behind, wherever it stopped.
  replay.begin(layout, 10, live)
  for _ in 0..each(0..=5) { _ = replay.next() }

  replay.begin(layout, 40, live)
  live.show(handles[2], :number(8))
  expect replay.calls_left == 5
  expect drained(edit replay) == [
    :set_layout(layout),
    :set_brightness(40),
    :open(0, areas[0]),
    :open(2, areas[2]),
    :show(2, :number(7)),
  ]
}
