// The frame around each page, and the keys that work on all of them.
import extra/term_ui as ui
import extra/tui { Style }
import ./app { App }
import ./flock { Flock }

const title_bar = Style { color: :white, background: :blue }

// This runs again after every key, so the state is changed only in answer to one.
pub fn show(edit app: App, station: Flock) {
  ui.row(gap: 3, padding: (1, 0), style: title_bar, () => {
    ui.label("Flock Pedigree Browser", style: Style { bold: true }, width: :fill)
    ui.label("q quit")
  })

  ui.column(height: :fill, padding: (1, 0), () => app.page.show(station))
  if ui.is_pressed(:char('q')) { ui.quit() }
  ui.key_help()
}
