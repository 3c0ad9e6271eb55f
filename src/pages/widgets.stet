// What several pages draw.
import extra/term_ui as ui
import extra/tui { Style }
import /src/flock { Flock }
import /src/pedigree { Id }

pub const gap_style = Style { color: :yellow }
pub const heading = Style { bold: true }
pub const muted = Style { dim: true }

// The columns that a table of animals can have.
pub table Detail | title: Str {
  tag            | "Tag"
  former         | "Was"
  sex            | "Sex"
  born           | "Born"
  paddock        | "Paddock"
  status         | "Status"
  sire           | "Sire"
  dam            | "Dam"
}

pub fn flagged_if(is_flagged: Bool) -> Style {
  if is_flagged { Style { color: :red, bold: true } } else { Style {} }
}

// Says how many of an animal's parents and grandparents are unknown, since its figures may then be
// too low.
pub fn gaps(station: Flock, id: Id) {
  count = station.kinship.pedigree.gaps(id)
  ui.label(if count == 0 { "" } else { "{count} of 6 unknown" }, style: gap_style)
}

// Draws a table with a row for each animal, and returns the row that's selected.
pub fn animal_table(station: Flock, details: [Detail], ids: [Id], selected: Size) -> Size {
  columns = details.map(detail => detail.column())
  ui.table_list("animals", columns, ids.size, selected, (row, column) => {
    details[column].show(station, ids[row])
  })
}

pub fn Detail.column(self) -> ui.TableColumn {
  // A tag is never cut short to make room for a paddock, since it might then read as another tag.
  ui.TableColumn { title: @title, width: if self is :paddock { :fill } else { :fit } }
}

pub fn Detail.show(self, station: Flock, id: Id) {
  animal = station.animals[id]
  match self {
    :tag => ui.label(animal.tag)
    :former => ui.label(animal.former_tags.join(", "))
    :sex => ui.label(animal.sex.name)
    :born => if animal.born is some(year) { ui.label("{year}") } else { gap() }
    :paddock => ui.label(animal.paddock)
    :status => ui.label(animal.status.name)
    :sire => parent(station, station.parents(id).sire)
    :dam => parent(station, station.parents(id).dam)
  }
}

fn parent(station: Flock, id: Id?) {
  if id is some(known) { ui.label(station.animals[known].tag) } else { gap() }
}

fn gap() { ui.label("?", style: gap_style) }
