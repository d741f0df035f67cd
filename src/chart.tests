import ./samples { healthy, logged, marked }

fn drawn(roast: Roast, length: Second, size: (Int, Int)) -> Text {
  var frame = Frame.new(size)
  draw(edit frame, roast, length)
  frame.text()
}

fn yellowed_roast() -> Roast { marked(logged(healthy)[..421], yellowing: 270) }

test "the chart has the temperature, its rate of rise and the milestones" {
  expect drawn(yellowed_roast(), 420, (46, 20)).lines() == [
    "Beans    low        yellow",
    " 225┤     ┊            ┊",
    "    │     ┊            ┊",
    " 200┤     ┊            ┊",
    "    │⠈⡆   ┊            ┊        ⢀⡀",
    " 175┤ ⡇   ┊            ┊    ⢀⡠⠔⠊⠁",
    "    │ ⢸   ┊            ┊⢀⡠⠔⠊⠁",
    " 150┤ ⠸⡀  ┊          ⢀⠤⠒⠁",
    "    │  ⢇  ┊       ⢀⠤⠊⠁ ┊",
    " 125┤  ⠸⡀ ┊    ⢀⡠⠊⠁    ┊",
    "    │   ⠱⡀┊  ⡠⠒⠁       ┊",
    " 100┤    ⠉⠒⠒⠉          ┊",
    "°/min     ┊            ┊",
    "    │     ┊   ⢠⠤⢄⣀⡀    ┊",
    "  16┤     ┊  ⢀⠇   ⠈⠉⠑⠒⠢⠤⢄⣀⣀",
    "    │     ┊  ⡜         ┊   ⠉⠉⠒⠒⠢⠤⠄",
    "   8┤     ┊ ⢰⠁         ┊",
    "    │     ┊ ⡜          ┊",
    "   0┤     ┊⢀⠇          ┊",
    "     0:00    2:00    4:00    6:00    8:00",
  ]
}

test "a chart of any size and length can be drawn" (columns: u8, rows: u8, length: Second) {
  _ = drawn(each(yellowed_roast(), Roast.empty()), length, (Int(columns), Int(rows)))
}
