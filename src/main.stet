// bigtop [SIZE [PLAN]]
//
// Runs the puzzle on the terminal until the player quits.
import cli
import io
import screen_io { ScreenIo }
import terminal
import extra/term_ui as ui
import ./app { App }
import ./generate { PlanId, Tent }
import ./saves { Saves }
import ./view
import ./visits

// Poles for the Big Top: place the tent poles so that the canvas meets every measurement.
data Options {
  tent: Tent?,  // small, medium or large
  plan: Int?,   // play the plan that has this number, and not your last unfinished one or a new one
}

Options is cli.Cli { tent as "SIZE", plan as "PLAN" }

// How long the program has to finish after a signal such as SIGTERM.
const time_to_stop = 5s

// Takes over the terminal, runs the view until it ends, and then puts the terminal back.
fn run_on_screen(edit app: App) -> ui.Ending {
  (ending, received) = terminal.full_screen(time_to_stop, screen => with ScreenIo = screen.io() {
    ui.run(
      edit app,
      ui.Options { uses_mouse: false },
      (edit draft, edit provider) => with ui.View = edit provider { view.show(edit draft) },
    )
  })

  // If a signal stopped the program, it exits by that signal once main has returned.
  if received is some(signal) { Signals.exit_with_signal(signal) }
  ending
}

// Leaves the plan, and names each one that still isn't saved. Returns false if there are any.
fn finish(edit app: App) -> Bool {
  visits.leave(edit app)
  unsaved = app.saves.unsaved()
  for id in unsaved {
    io.print_error("bigtop: {id.tent.name} {id.number} wasn't saved")
  }

  unsaved.is_empty()
}

fn main() -> u8 {
  options = cli.read<Options>("bigtop") catch e { return cli.report(e) }
  saves = Saves.of_user() catch e { return io.report(2, "bigtop: {e}") }
  var app = match (options.tent, options.plan) {
    (some(tent), some(number)) => visits.open(saves, PlanId { tent, number })
    (tent, _) => visits.open_latest(saves, tent)
  }

  ending = run_on_screen(edit app) catch e {
    _ = finish(edit app)
    return io.report(1, "bigtop: can't use the terminal: {e}")
  }

  is_all_saved = finish(edit app)
  match ending {
    :quit => if is_all_saved { 0 } else { 1 }
    :interrupted => 130  // as a shell reports Ctrl-C
  }
}
