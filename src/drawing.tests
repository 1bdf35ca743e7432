import ./blueprint { Level }
import ./group { Group }
import ./mystery { Mystery }
import ./samples { sample_layout, sample_readings }

test "the map shows arrows, readings, cages and cleared parts" {
  notebook = Notebook {
    layout: sample_layout(),
    allowance: 5,
    readings: sample_readings([2, 3, 7]),
    boundaries: [Group.of([2, 5])],
  }

  expect draw_notebook(notebook) == """
    +- A -------+         +- B -------+         +- C -------+
    | Axle      |---(1)-->| Bellows   |---(3)-->| Cam       |
    | loses 1 W |         | loses 2 W |   16 W  | loses 3 W |
    +-----------+         +-----------+         +- cleared -+
       ^                     #                     |
      (2) 10 W              (4) caged             (5)
       |                     v                     v
    +- D -------+         +- E -------+         +- F -------+
    | Drum      |<---(6)--| Eccentric |<---(7)--| Flywheel  |
    | loses 4 W |         | loses 5 W |   7 W   | loses 6 W |
    +-----------+         +-----------+         +- cleared -+
    """
}

test "an exposed machine fits 80 columns, with every belt and one plug" (
  level: Level,
  number: u32,
) {
  set_time_limit(120s)
  machine = Mystery.new(level, number).machine
  picture = draw_exposed(machine)
  expect picture.lines().all(line => line.size < 80)
  expect picture.count("PLUGGED") == 1
  for index, watts in machine.power {
    expect picture.count("({index + 1})") == 1 and picture.contains("{watts} W")
  }
}
