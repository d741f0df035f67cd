// roast LOG
//
// Follows a coffee roast on the terminal.
import cli
import io
import screen_io { ScreenIo }
import terminal
import extra/term_ui as ui
import ./app { App }
import ./follower { Follower }
import ./view

// Follows a coffee roast, from a log that has a time and a bean temperature on each line.
data Options { log: cli.File }

Options is cli.Cli { log as "LOG" }

const poll_interval = 200ms

// How long the program has to finish after a signal such as SIGTERM.
const time_to_stop = 5s

type State { app: App, follower: Follower }

// The beans won't wait, so a log that can't be read is reported and tried again.
fn poll_log(path: Path, edit state: State, now: Duration) {
  state.app.batch.tick(now)
  news = state.follower.look(path) catch e {
    state.app.log_problem = "Can't read the log: {e}"
    return
  }

  state.app.log_problem = none
  match news {
    :nothing => {}
    :more(lines) => state.app.batch.add_lines(lines)
    :restarted(lines) => {
      state.app.batch.start_next()
      state.app.batch.add_lines(lines)
    }
  }
}

// Takes over the terminal, runs the view until it ends, and then puts the terminal back.
fn run_on_screen(log: Path, edit state: State) -> ui.Ending {
  (ending, received) = terminal.full_screen(time_to_stop, screen => with ScreenIo = screen.io() {
    options = ui.Options { uses_mouse: false }
    ui.run(edit state, options, (edit draft, edit provider) => with ui.View = edit provider {
      if ui.every("poll", poll_interval) { poll_log(log, edit draft, ui.elapsed()) }
      view.show(edit draft.app)
    })
  })

  // If a signal stopped the program, it exits by that signal once main has returned.
  if received is some(signal) { Signals.exit_with_signal(signal) }
  ending
}

fn main() -> u8 {
  options = cli.read<Options>("roast") catch e { return cli.report(e) }
  var state = State { app: App.new(), follower: Follower.new() }
  ending = run_on_screen(options.log.path(), edit state) catch e {
    return io.report(1, "roast: can't use the terminal: {e}")
  }

  match ending {
    :quit => 0
    :interrupted => 130  // as a shell reports Ctrl-C
  }
}
