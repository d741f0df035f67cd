// These tests run the real main on a simulated machine, so a whole roast takes a moment.
import tasks
import extra/tui
import server/scenarios { HostProcess, run_command, start_command, write_file }

fn screen(program: HostProcess) -> Text {
  var pane = tui.Pane.new(80, 24, 0)
  _ = pane.push(program.terminal_output().bytes)
  pane.frame(0).text()
}

// Returns the screen once the program has had time to catch up.
fn settled_screen(program: HostProcess) -> Text {
  _ = tasks.sleep(700ms)
  screen(program)
}

test "it waits for the log, and then follows it" with scenarios {
  scenarios.run(main, autostart: false, () => {
    program = start_command("beans.csv", has_terminal: true)
    expect settled_screen(program).contains("no such file")

    write_file("beans.csv", "0,200\n1,197\n2,194\n")
    expect settled_screen(program).contains("197.0°")
    expect not screen(program).contains("no such file")

    program.type_text("q")
    expect program.wait_for_exit(1s) == 0
  })
}

test "Ctrl-C isn't a success" with scenarios {
  scenarios.run(main, autostart: false, () => {
    program = start_command("beans.csv", has_terminal: true)
    _ = settled_screen(program)
    program.type_text("\x03")
    expect program.wait_for_exit(1s) == 130
  })
}

test "it says so if there's no terminal" with scenarios {
  scenarios.run(main, autostart: false, () => {
    result = run_command("beans.csv")
    expect result.exit_code == 1 and result.stderr.contains("can't use the terminal")
  })
}
