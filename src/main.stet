// flock FILE [--plan FILE]
//
// Loads a station's breeding records, and browses them on the terminal until the user quits.
import cli
import io
import screen_io { ScreenIo }
import system
import terminal
import extra/term_ui as ui
import ./app { App }
import ./chance { Percent }
import ./flock { Flock }
import ./plan_file { PlanFile }
import ./records
import ./view
import ./working_plan { WorkingPlan }

// Browses a sheep station's family trees, and ranks its rams for each group of ewes.
data Options {
  file: cli.File,                      // the breeding records, as CSV
  limit: Percent = app.default_limit,  // flag a ram if any lamb would be more inbred than this
  plan: cli.File?,                     // the mating plan to open and save, as CSV
}

Options is cli.Cli {
  file as "FILE", limit as "--limit PERCENT", plan as "--plan FILE"
}

// How long the program has to finish after a signal such as SIGTERM.
const time_to_stop = 5s

// Takes over the terminal, runs the view until it ends, and then puts the terminal back.
fn run_on_screen(edit app: App, station: Flock) -> ui.Ending {
  // No shortcut has Alt, so an Esc that arrives with another key is two keys.
  options = ui.Options { uses_alt: false }
  (ending, received) = terminal.full_screen(time_to_stop, screen => with ScreenIo = screen.io() {
    ui.run(edit app, options, (edit draft, edit provider) => with ui.View = edit provider {
      view.show(edit draft, station)
    })
  })

  // If a signal stopped the program, it exits by that signal once main has returned.
  if received is some(signal) { Signals.exit_with_signal(signal) }
  ending
}

// Prints each problem, and returns the exit code.
fn refuse(prefix: LogLine, invalid: records.Invalid) -> u8 {
  for problem in invalid.problems {
    Log.line("flock: {prefix} {problem.line}: {system.unquoted_line(problem.message)}")
  }

  1
}

fn main() -> u8 {
  options = cli.read<Options>("flock") catch e { return cli.report(e) }
  text = io.read_text(options.file.path()) catch e { return io.report(1, "flock: {e}") }
  station = Flock.read(text) catch records.Invalid(invalid) { return refuse("line", invalid) }

  file =
    options.plan.map(named => PlanFile { path: named.path(), records_path: options.file.path() })
  plan = WorkingPlan.open(station, options.limit, file) catch e {
    return match e {
      records.Invalid(invalid) => refuse("plan line", invalid)
      io.Error(error) => io.report(1, "flock: can't read the plan: {error}")
    }
  }

  var app = App.new(station, plan)
  ending = run_on_screen(edit app, station) catch e {
    return io.report(1, "flock: can't use the terminal: {e}")
  }

  match ending {
    :quit => 0
    :interrupted => 130  // as a shell reports Ctrl-C
  }
}
