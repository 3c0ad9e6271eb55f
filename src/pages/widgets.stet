// What several pages draw.
import unicode
import extra/term_ui as ui
import extra/tui { Style }
import /src/flock { Flock }
import /src/pedigree { Id }
import /src/records { Animal }

pub const gap_style = Style { color: :yellow }
pub const heading = Style { bold: true }
pub const muted = Style { dim: true }

// The columns that a table of animals can have.
pub table Detail | title: Str {
  tag            | "Tag"
  former         | "Was"
  sex            | "Sex"
  born           | "Born"
  paddock        | "Paddock"
  status         | "Status"
  sire           | "Sire"
  dam            | "Dam"
}

pub fn flagged_if(is_flagged: Bool) -> Style {
  if is_flagged { Style { color: :red, bold: true } } else { Style {} }
}

// Says how many of an animal's parents and grandparents are unknown, since its figures may then be
// too low.
pub fn gaps_text(station: Flock, id: Id) -> Text {
  count = station.kinship.pedigree.gaps(id)
  if count == 0 { "" } else { "{count} of 6 unknown" }
}

// The cells that a flock's widest tag takes, and the most that one animal's former tags take
// together. A large flock is too slow to measure for each page, so the App keeps these.
pub type TagWidths { current: Int, former: Int }

pub fn TagWidths.new(station: Flock) -> TagWidths {
  TagWidths {
    current: widest(station.animals, animal => animal.tag),
    former: widest(station.animals, animal => animal.former_tags_text()),
  }
}

fn widest(animals: [Animal], text_of: fn(Animal) -> Text) -> Int {
  animals.map(animal => unicode.display_width(text_of(animal))).max() else 0
}

// Draws a table with a row for each animal, and returns the row that's selected.
//
// Electronic tags differ only in their last digits, so on a narrow screen, this leaves out whole
// columns in preference to cutting every tag short.
pub fn animal_table(
  station: Flock,
  tag_widths: TagWidths,
  details: [Detail],
  ids: [Id],
  selected: Size,
) -> Size {
  var now_selected = selected
  ui.with_size((width, _) => {
    var shown = copy details
    for detail in [Detail.former, :dam, :sire] {
      needed = shown.sum(each => each.width(tag_widths) + 1)
      if needed > width { shown.retain(each => each != detail) }
    }

    columns = shown.map(each => {
      ui.TableColumn { title: each.title, width: if each is :paddock { :fill } else { :fit } }
    })

    now_selected = ui.table_list("animals", columns, ids.size, selected, (row, column) => {
      shown[column].show(station, ids[row])
    })
  })

  now_selected
}

// About how many cells a column needs.
fn Detail.width(self, tag_widths: TagWidths) -> Int {
  match self {
    :tag | :sire | :dam => max(tag_widths.current, @title.size)
    :former => max(tag_widths.former, @title.size)
    :sex | :status => 6
    :born => 4
    :paddock => 10
  }
}

pub fn Detail.show(self, station: Flock, id: Id) {
  animal = station.animals[id]
  match self {
    :tag => ui.label(animal.tag)
    :former => ui.label(animal.former_tags_text())
    :sex => ui.label(animal.sex.name)
    :born => if animal.born is some(year) { ui.label("{year}") } else { gap() }
    :paddock => ui.label(animal.paddock)
    :status => ui.label(animal.status.name)
    :sire => parent(station, station.parents(id).sire)
    :dam => parent(station, station.parents(id).dam)
  }
}

fn parent(station: Flock, id: Id?) {
  if id is some(known) { ui.label(station.animals[known].tag) } else { gap() }
}

fn gap() { ui.label("?", style: gap_style) }
