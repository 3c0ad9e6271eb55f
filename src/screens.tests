// Runs the view with no terminal, for the tests of each page.
import extra/term_ui as ui
import extra/tui
import ./app { App, default_limit }
import ./flock { Flock }
import ./flocks
import ./view
import ./working_plan { WorkingPlan }

pub const down = "\x1b[B"
pub const escape = "\x1b"

// The program from its start, with no plan file, for a test that looks at it more than once.
pub type Screen { app: App, pub session: ui.Session }

pub fn Screen.new(station: Flock, size: (Int, Int) = (80, 24)) -> Screen {
  Screen {
    app: App.new(station, WorkingPlan(station, default_limit)),
    session: ui.Session.new(size),
  }
}

pub fn Screen.render(edit self, station: Flock) -> tui.Frame {
  @session.render((edit provider) => with ui.View = edit provider { view.show(edit @app, station) })
}

pub fn frame_after(station: Flock, keys: Str, size: (Int, Int) = (80, 24)) -> tui.Frame {
  var screen = Screen(station, size)
  screen.session.send_keys(keys, uses_alt: false)
  screen.render(station)
}

// Returns the page that's shown after these keys, without its blank rows and padding.
pub fn after(keys: Str, station: Flock = flocks.station()) -> List<Text> {
  rows = frame_after(station, keys).text().lines().map(row => squeezed(row))
  rows[1..rows.size - 1].filter(row => not row.is_empty())
}

// Returns the rams' rows in the ranking for the first paddock, after these keys.
pub fn rams_shown(station: Flock, keys: Str = "") -> List<Text> {
  rows = after("{keys}g\r", station)
  copy rows[4..rows.size - 1]
}

pub fn selected_after(keys: Str) -> Text {
  squeezed(ui.highlighted_text(frame_after(flocks.station(), keys)))
}

pub fn squeezed(row: Str) -> Text { row.words().list().join(" ") }

pub fn without_separators(rows: [Text]) -> List<Text> {
  rows.filter(row => not row.starts_with("─"))
}

// These keys press j on one ram in one ranking of `flocks.three_mobs`.
pub const r1_in_flat = "g\r{down}{down}j"
pub const r2_in_flat = "g\r{down}j"
pub const r2_in_hill = "g{down}\r{down}j"
pub const r3_in_top = "g{down}{down}\r{down}{down}j"
pub const a_ram_in_each = "{r1_in_flat}{r2_in_hill}{r3_in_top}"
