import ./favorite { Favorite }
import ./samples { finished, healthy, logged, marked }

fn drawn(roast: Roast, length: Second, size: (Int, Int), guide: Guide? = none) -> Text {
  var frame = Frame.new(size)
  draw(edit frame, roast, length, guide)
  frame.text()
}

fn yellowed_roast() -> Roast { marked(logged(healthy)[..421], yellowing: 270) }

test "the chart has the temperature, its rate of rise and the milestones" {
  expect drawn(yellowed_roast(), 420, (46, 20)).lines() == [
    "Beans    low        yellow",
    " 225┤     ┊            ┊",
    "    │     ┊            ┊",
    " 200┤     ┊            ┊",
    "    │⠈⡆   ┊            ┊        ⢀⡀",
    " 175┤ ⡇   ┊            ┊    ⢀⡠⠔⠊⠁",
    "    │ ⢸   ┊            ┊⢀⡠⠔⠊⠁",
    " 150┤ ⠸⡀  ┊          ⢀⠤⠒⠁",
    "    │  ⢇  ┊       ⢀⠤⠊⠁ ┊",
    " 125┤  ⠸⡀ ┊    ⢀⡠⠊⠁    ┊",
    "    │   ⠱⡀┊  ⡠⠒⠁       ┊",
    " 100┤    ⠉⠒⠒⠉          ┊",
    "°/min     ┊            ┊",
    "    │     ┊   ⢠⠤⢄⣀⡀    ┊",
    "  16┤     ┊  ⢀⠇   ⠈⠉⠑⠒⠢⠤⢄⣀⣀",
    "    │     ┊  ⡜         ┊   ⠉⠉⠒⠒⠢⠤⠄",
    "   8┤     ┊ ⢰⠁         ┊",
    "    │     ┊ ⡜          ┊",
    "   0┤     ┊⢀⠇          ┊",
    "     0:00    2:00    4:00    6:00    8:00",
  ]
}

test "the favorite runs on ahead of the batch, in its own color" {
  favorite = Favorite.of(finished(logged(healthy)))
  var frame = Frame.new((46, 20))
  draw(edit frame, yellowed_roast(), 420, favorite.guide(yellowed_roast(), 420))
  rows = frame.runs().map(row => row.any(run => run.style == favorite_style))

  // It climbs from 185° to 209°, and its rate falls from 11° a minute to 6°.
  expect List.filled_by(20, row => row).filter(row => rows[row]) == [2, 3, 4, 15, 16]
}

test "milestones that are close together keep their labels apart" {
  expect drawn(marked(logged(healthy), 270, 480, 510), 510, (46, 20)).contains("crack out")
}

test "a chart of any size and length can be drawn" (columns: u8, rows: u8, length: Second) {
  _ = drawn(each(yellowed_roast(), marked([])), length, (Int(columns), Int(rows)))
}
