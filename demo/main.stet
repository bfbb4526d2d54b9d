// Keeps the score of a short match, while the driver crashes three times.

import scoreboard_shadow { Area, Layout, Shadow }
import ../simulation { Fault, SimulatedDriver }

fn print_board(title: Str, shadow: Shadow<SimulatedDriver>) {
  board = shadow.driver.board
  Console.print("{title} (driver {shadow.phase}, horn blasts {board.blasts.size})")
  for line in board.lines() { Console.print("  |{line}|") }
}

fn main() {
  faults: List<Fault> = [
    // The first goal garbles the board, and the replacement is slow to load.
    Fault { after_calls: 13, kind: :wild_writes, loading_polls: 5 },
    // That replacement dies during its replay.
    Fault { after_calls: 4, kind: :before_command },
    // The next one sounds the first goal's horn, and dies before it can say so.
    Fault { after_calls: 12, kind: :before_reply },
  ]

  var shadow = Shadow(SimulatedDriver(faults))
  shadow.set_layout(Layout { rows: 2, columns: 12 })
  shadow.show_text(shadow.open(Area { row: 0, column: 0, width: 8 }), "ROVERS")
  shadow.show_text(shadow.open(Area { row: 1, column: 0, width: 8 }), "UNITED")
  home = shadow.open(Area { row: 0, column: 9, width: 3 })
  away = shadow.open(Area { row: 1, column: 9, width: 3 })
  for score in [home, away] { shadow.show(score, :number(0)) }
  print_board("Kick-off", shadow)

  for (team, score) in [("Rovers", home), ("United", away), ("Rovers", home)] {
    Console.print("{team} score, and the application is told that they have {shadow.add(score, 1)}")
    shadow.sound_horn(:goal)
  }

  print_board("What the crowd sees meanwhile", shadow)
  while not shadow.poll() {}
  print_board("After {shadow.crash_count} crashes", shadow)
}
