// The mating plan, with a row for each mob as it will be after drafting.
import extra/term_ui as ui
import /src/app { Link }
import /src/flock { Flock }
import /src/outcome { Tally }
import /src/suggestion
import /src/working_plan { SaveReport, WorkingPlan }
import ./widgets

pub type PlanPage { active_rams: Size, selected: Size = 0 }

table Column  | title: Str | align: ui.Align {
  mob         | "Mob"      | :left
  rams        | "Rams"     | :right
  ewes        | "Ewes"     | :right
  per_ram     | "Per ram"  | :right
  drafted_in  | "In"       | :right
  drafted_out | "Out"      | :right
  held        | "Held"     | :right
  average     | "Average"  | :right
}

pub fn PlanPage.new(station: Flock) -> PlanPage {
  PlanPage { active_rams: station.animals.count(animal => animal.is_active(:ram)) }
}

pub fn PlanPage.show(edit self, station: Flock, edit plan: WorkingPlan) -> Link? {
  drafted = plan.outcome(station)
  ui.label("Mating plan, after drafting", style: widgets.heading)
  if drafted.mobs.is_empty() {
    ui.label("The records have no active ewes.")
  } else {
    ui.label("Rams placed: {plan.mating.places.size} of {@active_rams}")
    @show_table(drafted.mobs)
  }

  removed = drafted.mobs.sum(mob => mob.removed.size)
  if removed > 0 {
    count = removed.with_noun("animal", "animals")
    ui.text("{count} to remove from the mobs' paddocks", style: widgets.flagged_if(true))
  }

  if plan.is_sheet_out_of_date(station) {
    ui.text(
      "The sheet is out of date. Press w before you print it.",
      style: widgets.flagged_if(true),
    )
  }

  if plan.save_report() is some(report) { show_report(report) }

  if ui.is_pressed(:char('w'), help: "save") { plan.save(station) }
  if drafted.mobs.is_empty() { return none }
  if ui.is_pressed(:char('s'), help: "suggest") {
    suggestion.place_free_rams(station, edit plan.mating, plan.limit)
  }

  if ui.is_pressed(:enter, help: "rams and drafts") { :mob(@selected) } else { none }
}

fn show_report(report: SaveReport) {
  message: Text = match report {
    :saved(file_name) => "Saved the plan in {file_name}"
    :failed(reason) => "Couldn't save the plan: {reason}"
    :no_file => "To save a plan, start the program with --plan FILE."
  }

  ui.text(message, style: widgets.flagged_if(report is not :saved(_)))
}

// The names take what's left, so that no figure is cut short.
fn PlanPage.show_table(edit self, mobs: [Tally]) {
  columns = Column.all.map(each => ui.TableColumn {
    title: each.title,
    width: if each is :mob { :fill } else { :fit },
    align: each.align,
  })

  @selected = ui.table_list("mobs", columns, mobs.size, @selected, (row, at) => {
    (column, mob) = (Column.all[at], mobs[row])
    needs_attention =
      (column is :rams and mob.rams.is_empty()) or (column is :held and mob.held() > 0)
    ui.label(column.cell(mob), style: widgets.flagged_if(needs_attention), align: column.align)
  })
}

fn Column.cell(self, mob: Tally) -> Text {
  match self {
    :mob => mob.name
    :rams if mob.rams.is_empty() => "NO RAM"
    :rams => "{mob.rams.size}"
    :ewes => "{mob.ewes.size}"
    :per_ram if mob.rams.is_empty() => ""
    :per_ram => ewes_per_ram(mob.ewes.size, mob.rams.size)
    :drafted_in => "{mob.drafted_in}"
    :drafted_out => "{mob.drafted_out()}"
    :held => "{mob.held()}"
    :average => mob.average.map(percent => "{percent}%") else ""
  }
}

fn ewes_per_ram(ewes: Size, rams: Size) -> Text {
  // This is 10 * ewes / rams + 1/2 as one fraction, so dividing rounds to the nearest tenth.
  tenths = (20 * ewes + rams) / (2 * rams)
  "{tenths / 10}.{tenths % 10}"
}
