// The frame around each page, and the keys that work on all of them.
import extra/term_ui as ui
import extra/tui { Style }
import ./app { App, LimitForm, Link }
import ./chance
import ./flock { Flock }
import ./working_plan { Unsaved }

const title_bar = Style { color: :white, background: :blue }

// This runs again after every key, so the state is changed only in answer to one.
pub fn show(edit app: App, station: Flock) {
  ui.row(gap: 2, padding: (1, 0), style: title_bar, () => {
    ui.label("Flock Pedigree Browser", style: Style { bold: true }, width: :fill)
    ui.label("f find   g groups   m plan   l limit {app.plan.limit}%   q quit")
  })

  // Each page is a component of its own, so that it doesn't inherit the last one's focus.
  var link: Link? = none
  ui.column(height: :fill, padding: (1, 0), () => ui.component("{app.earlier.size}", () => {
    link = match edit app.page {
      :find(page) => page.show(station, app.tag_widths)
      :animal(page) => page.show(station, app.tag_widths)
      :groups(page) => page.show()
      :ranking(page) => page.show(station, app.plan.limit, edit app.plan.mating)
      :ram(page) => page.show(station, app.plan.limit)
      :pairing(page) => page.show(station, app.plan.limit)
      :plan(page) => page.show(station, edit app.plan)
      :mob(page) => page.show(station, app.plan.outcome(station).value)
    }
  }))

  if ui.is_pressed(:char('f')) { link = :find }
  if ui.is_pressed(:char('g')) { link = :groups }
  if ui.is_pressed(:char('m')) { link = :plan }
  if link is some(chosen) { app.open(station, chosen) }
  if not app.earlier.is_empty() and ui.is_pressed(:escape, help: "back") { app.go_back() }
  if ui.is_pressed(:char('q')) {
    app.quit_question = app.plan.unsaved(station)
    if app.quit_question is none { ui.quit() }
  }

  if ui.is_pressed(:char('l')) { app.limit_form = LimitForm {} }
  ui.key_help()
  limit_dialog(edit app)
  if app.quit_question is some(unsaved) { quit_dialog(edit app, unsaved) }
}

fn quit_dialog(edit app: App, unsaved: Unsaved) {
  ui.dialog("quit", "Quit without saving?", () => {
    ui.text(match unsaved {
      :places => "The rams' places have changed, and aren't saved."
      :limit => "The limit has changed, and its drafts aren't saved."
      :sheet => "The sheet for the yards is out of date."
    })

    if ui.is_pressed(:char('y'), help: "quit") { ui.quit() }
    if ui.is_pressed(:char('n'), help: "go back") or ui.is_pressed(:escape) {
      app.quit_question = none
    }

    ui.key_help()
  })
}

fn limit_dialog(edit app: App) {
  var form = app.limit_form else return
  var is_done = false
  ui.dialog("limit", "Inbreeding limit", () => {
    ui.text("Flag a ram if a lamb of his would be over this percentage:")
    if ui.text_input("percent", edit form.typed, placeholder: "{app.plan.limit}") {
      if chance.read_percent(form.typed) is some(limit) {
        (app.plan.limit, is_done) = (limit, true)
      } else {
        (form.was_refused, is_done) = (true, form.typed.is_blank())
      }
    }

    if form.was_refused {
      ui.text("Type a number from 0 to 100, with up to three decimals.", style: ui.theme().error)
    }

    ui.text("First cousins 6.25, half siblings 12.5", style: ui.theme().muted)
    if ui.is_pressed(:escape, help: "cancel") { is_done = true }
    ui.key_help()
  })

  app.limit_form = if is_done { none } else { form }
}
