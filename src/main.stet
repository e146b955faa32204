// trailgrade HEIGHTS HIKERS TRAIL
//
// Draws a trail over a contour map, and shows which stretches suit each hiker.
import cli
import io
import screen_io { ScreenIo }
import system
import terminal
import extra/term_ui as ui
import ./app { App }
import ./description { describe, moved_warning }
import ./files { TrailFile }
import ./stakes { StakeSpacing, parse_spacing }
import ./trail_csv { LoadedTrail }
import ./units { Unit }
import ./view

// Sketches a trail, and shows where each hiker would have to turn back. HEIGHTS is an Esri ASCII
// grid, HIKERS is a CSV file of limits, and TRAIL is the CSV file that the trail is kept in.
data Options {
  heights: cli.File,
  hikers: cli.File,
  trail: cli.File,
  land: cli.File?,  // a grid like HEIGHTS, with 1 where the trail may go
  grid_feet: Bool,  // the grid's heights and coordinates are in feet, not meters
  feet: Bool,       // show lengths in feet
  print: Bool,      // print the trail's description, and don't open the map
  stakes: Text?,    // print a stake sheet instead, with a spacing such as 25m or 100ft
}

Options is cli.Cli {
  heights as "HEIGHTS", hikers as "HIKERS", trail as "TRAIL", stakes as "--stakes SPACING"
}

type Printout = description | stake_sheet(StakeSpacing)

// Returns what to print, or none to open the map.
fn Options.printout(self) -> Printout? {
  text = @stakes else return if @print { :description } else { none }
  spacing = parse_spacing(text)
    else fail cli.invalid("trailgrade", "--stakes: has to be like 25m or 100ft, and at least 1 m")
  if @print {
    fail cli.invalid("trailgrade", "--stakes can't be used with --print")
  }

  :stake_sheet(spacing)
}

// How long the program has to finish after a signal such as SIGTERM.
const time_to_stop = 5s

const save_interval = 250ms

// After a failure the user can keep working, and the save is tried again.
fn autosave(edit app: App, edit file: TrailFile) {
  if not file.holds(app.history.current) and ui.every("save", save_interval) {
    app.save_error = none
    file.save(app.history.current, app.land) catch e { app.save_error = e.unquoted() }
  }
}

// Takes over the terminal, runs the view until it ends, and then puts the terminal back. `ui.run`
// would copy the whole height grid at every key.
fn run_on_screen(edit app: App, edit file: TrailFile) -> ui.Ending {
  (ending, received) = terminal.full_screen(time_to_stop, screen => with ScreenIo = screen.io() {
    ui.run_without_undo((edit provider) => with ui.View = edit provider {
      view.show(edit app)
      autosave(edit app, edit file)
    })
  })

  // If a signal stopped the program, it exits by that signal once main has returned.
  if received is some(signal) { Signals.exit_with_signal(signal) }
  ending
}

fn sketch(edit app: App, edit file: TrailFile) -> u8 {
  status: u8 = exit_code(run_on_screen(edit app, edit file)) catch e {
    io.report(1, "trailgrade: can't use the terminal: {e}")
  }

  if app.prints_on_exit { print_lines(app.description()) }
  file.save(app.history.current, app.land) catch e {
    Console.print(trail_csv.format(app.history.current, app.land))
    return io.report(1, "trailgrade: can't save the trail, so it's printed above: {e}")
  }

  status
}

table exit_code(ending: ui.Ending) -> u8 {
  :quit        => 0
  :interrupted => 130  // as a shell reports Ctrl-C
}

fn print_lines(lines: [Text]) { Console.print(lines.join("\n")) }

fn feet_if(is_feet: Bool) -> Unit {
  if is_feet { :feet } else { :meters }
}

fn run(options: Options, printout: Printout?) -> u8 {
  land =
    files.load_terrain(options.heights.path(), options.land?.path(), feet_if(options.grid_feet))
  hikers = files.load_hikers(options.hikers.path())
  unit = feet_if(options.feet)
  wanted = printout else {
    var file = TrailFile.open(options.trail.path(), land)
    var app = App.new(land, hikers, file.loaded, unit)
    return sketch(edit app, edit file)
  }

  LoadedTrail { trail, moved } = files.load_trail(options.trail.path(), land)
  match wanted {
    :description => print_lines(describe(land, trail, hikers, unit, moved))
    :stake_sheet(spacing) => {
      if moved is some(moves) { io.print_error(moved_warning(moves, unit)) }
      Console.print(stakes.sheet(land, trail, hikers, spacing, unit).trim_suffix("\n"))
    }
  }

  0
}

fn main() -> u8 {
  options = cli.read<Options>("trailgrade") catch e { return cli.report(e) }
  printout = options.printout() catch e { return cli.report(e) }
  run(options, printout) catch e {
    io.report(1, "trailgrade: {system.unquoted_line(e.message)}")
  }
}
