// roast LOG
//
// Follows a coffee roast on the terminal.
import cli
import io
import screen_io { ScreenIo }
import system
import terminal
import extra/term_ui as ui
import ./app { App }
import ./archive { Archive }
import ./favorite { Favorite }
import ./finish { FinalPhase, Targets }
import ./follower { Follower }
import ./reading { Temperature }
import ./replay { Replay }
import ./roast { Roast }
import ./view

// Follows a coffee roast, from a log that has a time and a bean temperature on each line.
data Options {
  log: cli.File,
  favorite: cli.File?,        // a saved roast to compare with
  temperature: Temperature?,  // tip out at this bean temperature (default: the favorite's)
  final_phase: FinalPhase?,   // the time from first crack, as 1:45 or 20% (default: the favorite's)
  save_in: cli.File?,         // the folder for finished roasts (default: roasts)
  replay: replay.Speed?,      // play a finished log from its start, this many times as fast
  all_day: Bool,              // the logger runs on between batches: press b when the beans go in
}

Options is cli.Cli {
  log as "LOG",
  favorite as "-f --favorite FILE",
  temperature as "-t --temperature DEGREES",
  final_phase as "-p --final-phase LENGTH",
  save_in as "--save-in FOLDER",
  replay as "--replay SPEED"
}

const poll_interval = 200ms

// How long the program has to finish after a signal such as SIGTERM.
const time_to_stop = 5s

type Source = live(Follower) | recorded(Replay)

type State { app: App, source: Source, archive: Archive }

fn load_favorite(path: Path) -> Favorite { Favorite.of(Roast.from_json(io.read(path))) }

fn open_source(log: Path, speed: replay.Speed?, is_all_day: Bool) -> Source {
  if speed is some(times) {
    :recorded(Replay.new(io.read(log), times, is_all_day))
  } else {
    :live(Follower.new(is_all_day))
  }
}

fn poll(log: Path, edit state: State, elapsed: Duration) {
  match edit state.source {
    :live(live) => {
      state.app.batch.tick(elapsed)
      follow(log, edit live, edit state.app, elapsed)
    }
    :recorded(recording) => {
      state.app.batch.tick(recording.roast_time(elapsed))
      state.app.add_lines(recording.play(elapsed))
    }
  }
}

// The beans won't wait, so a log that can't be read is reported and tried again.
fn follow(log: Path, edit live: Follower, edit app: App, now: Duration) {
  news = live.look(log, now) catch e {
    app.log_problem = "Can't read the log: {e}"
    return
  }

  app.log_problem = none
  match news {
    :nothing => {}
    :more(lines) => app.add_lines(lines)
    :restarted(lines) => app.add_lines(lines, has_restarted: true)
  }
}

fn save_finished(folder: Path, edit state: State) {
  // A batch may have been tipped out or corrected, and then closed, since the last call.
  for (number, roast) in replace(edit state.app.closed, []) { state.archive.keep(number, roast) }

  batch = state.app.batch
  if batch.is_finished() { state.archive.keep(batch.number, batch.roast) }

  state.app.save_problem = none
  state.archive.save(folder) catch e { state.app.save_problem = "Not saved: {e}" }
  name = if batch.is_finished() { state.archive.saved_name(batch.number) } else { none }
  state.app.saved_as = name.map(file => "{folder.display()}/{file}")
}

// Takes over the terminal, runs the view until it ends, and then puts the terminal back.
fn run_on_screen(log: Path, folder: Path, edit state: State) -> ui.Ending {
  (ending, received) = terminal.full_screen(time_to_stop, screen => with ScreenIo = screen.io() {
    options = ui.Options { uses_mouse: false }
    ui.run(edit state, options, (edit draft, edit provider) => with ui.View = edit provider {
      if ui.every("poll", poll_interval) {
        // Saving comes first, since the log may have moved on to the next batch.
        save_finished(folder, edit draft)
        poll(log, edit draft, ui.elapsed())
      }

      view.show(edit draft.app)
    })
  })

  // If a signal stopped the program, it exits by that signal once main has returned.
  if received is some(signal) { Signals.exit_with_signal(signal) }
  if state.app.quit_by == :ctrl_c { :interrupted } else { ending }
}

fn main() -> u8 {
  options = cli.read<Options>("roast") catch e { return cli.report(e) }
  var favorite: Favorite? = none
  if options.favorite is some(file) {
    favorite = load_favorite(file.path()) catch e {
      return io.report(1, "roast: can't use that favorite: {e}")
    }
  }

  source = open_source(options.log.path(), options.replay, options.all_day) catch e {
    return io.report(1, "roast: can't replay the log: {e}")
  }

  folder: Path = if options.save_in is some(chosen) { chosen.path() } else { "roasts" }
  targets = Targets { temperature: options.temperature, final_phase: options.final_phase }
  var state = State {
    app: App.new(favorite, targets, options.all_day),
    source,
    archive: Archive.new(),
  }

  code: u8 = match run_on_screen(options.log.path(), folder, edit state) {
    :quit => 0
    :interrupted => 130  // as a shell reports Ctrl-C
  } catch e {
    io.report(1, "roast: can't use the terminal: {e}")
  }

  // However the screen ended, a finished roast is saved, or else printed.
  save_finished(folder, edit state)
  if state.app.saved_as is some(file) { Console.print("Saved as {file}") }
  problem = state.app.save_problem else return code
  for roast in state.archive.unsaved() { Console.print(roast.to_json()) }
  io.report(1, "roast: {system.unquoted_line(problem)}. Each unsaved roast is printed above.")
}
