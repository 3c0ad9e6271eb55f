// The frame around each page, and the keys that work on all of them.
import extra/term_ui as ui
import extra/tui { Style }
import ./app { App, Link }
import ./flock { Flock }

const title_bar = Style { color: :white, background: :blue }

// This runs again after every key, so the state is changed only in answer to one.
pub fn show(edit app: App, station: Flock) {
  ui.row(gap: 3, padding: (1, 0), style: title_bar, () => {
    ui.label("Flock Pedigree Browser", style: Style { bold: true }, width: :fill)
    ui.label("f find   g groups   limit {app.limit}%   q quit")
  })

  // Each page is a component of its own, so that it doesn't inherit the last one's focus.
  var link: Link? = none
  ui.column(height: :fill, padding: (1, 0), () => ui.component("{app.earlier.size}", () => {
    link = match edit app.page {
      :find(page) => page.show(station)
      :animal(page) => page.show(station)
      :groups(page) => page.show()
      :ranking(page) => page.show(station)
      :ram(page) => page.show(station, app.limit)
      :pairing(page) => page.show(station, app.limit)
    }
  }))

  if ui.is_pressed(:char('f')) { link = :find }
  if ui.is_pressed(:char('g')) { link = :groups }
  if link is some(chosen) { app.open(station, chosen) }
  if not app.earlier.is_empty() and ui.is_pressed(:escape, help: "back") { app.go_back() }
  if ui.is_pressed(:char('q')) { ui.quit() }
  ui.key_help()
}
