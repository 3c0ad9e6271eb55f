// The groups of ewes to choose from, with one for each paddock.
import extra/term_ui as ui
import /src/app { Link }
import /src/mobs { Mob }
import /src/plan { Plan }
import ./widgets

pub type GroupsPage { mobs: Frozen<List<Mob>>, selected: Size = 0 }

const columns = [
  ui.TableColumn { title: "Paddock", width: :fit },
  ui.TableColumn { title: "Ewes", width: :fixed(7), align: :right },
  ui.TableColumn { title: "" },
]

pub fn GroupsPage.new(mating: Plan) -> GroupsPage { GroupsPage { mobs: mating.mobs } }

pub fn GroupsPage.show(edit self) -> Link? {
  ui.label("Choose a group of ewes", style: widgets.heading)
  if @mobs.is_empty() {
    ui.label("The records have no active ewes.")
    return none
  }

  @selected = ui.table_list("groups", columns, @mobs.size, @selected, (row, column) => {
    if column == 0 { ui.label(@mobs[row].name()) }
    if column == 1 { ui.label("{@mobs[row].ewes.size}", align: :right) }
  })

  if ui.is_pressed(:enter, help: "rank the rams") { :mob_ranking(@selected) } else { none }
}
