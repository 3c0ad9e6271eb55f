// The groups of ewes to choose from, with one for each paddock.
import extra/term_ui as ui
import /src/app { Link }
import /src/groups { Group }
import /src/plan { Plan }
import ./widgets

pub type GroupsPage { groups: Frozen<List<Group>>, selected: Size = 0 }

const columns = [
  ui.TableColumn { title: "Paddock", width: :fit },
  ui.TableColumn { title: "Ewes", width: :fixed(7), align: :right },
  ui.TableColumn { title: "" },
]

pub fn GroupsPage.new(mating: Plan) -> GroupsPage { GroupsPage { groups: mating.mobs } }

pub fn GroupsPage.show(edit self) -> Link? {
  ui.label("Choose a group of ewes", style: widgets.heading)
  if @groups.is_empty() {
    ui.label("The records have no active ewes.")
    return none
  }

  @selected = ui.table_list("groups", columns, @groups.size, @selected, (row, column) => {
    if column == 0 { ui.label(@groups[row].name) }
    if column == 1 { ui.label("{@groups[row].ewes.size}", align: :right) }
  })

  if ui.is_pressed(:enter, help: "rank the rams") { :mob_ranking(@selected) } else { none }
}
