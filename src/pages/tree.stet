// Draws an animal's ancestors, with the parents on the left and each sire above his mate.
import unicode
import extra/tui { Run }
import /src/flock { Flock }
import /src/pedigree { Id }
import ./widgets

const generations = 3

// Returns the rows of the tree.
pub fn draw(station: Flock, id: Id) -> List<List<Run>> {
  var widths = List<Int>(), animals: List<Id> = [id]
  for _ in 0..generations {
    animals = animals.flat_map(each => station.parents(each).known())
    widths.push(animals.map(each => unicode.display_width(station.animals[each].tag)).max() else 0)
  }

  parents = station.parents(id)
  branch(station, "sire", parents.sire, widths) + branch(station, "dam ", parents.dam, widths)
}

// `widths` has the width of the longest tag in this generation, and in each one above it.
fn branch(station: Flock, role: Str, parent: Id?, widths: [Int]) -> List<List<Run>> {
  label = Run { text: "{role} ", style: widgets.muted }
  id = parent else return [[label, Run { text: "? unknown", style: widgets.gap_style }]]
  tag = station.animals[id].tag
  name: List<Run> = [label, Run { text: tag }]
  if widths.size == 1 { return [name] }

  var rows = List<List<Run>>()
  dashes = "─".repeat(widths[0] - unicode.display_width(tag))
  indent = " ".repeat(label.text.size + widths[0])
  for at, row in branch(station, "sire", station.parents(id).sire, widths[1..]) {
    rows.push(if at == 0 { name + line(" {dashes}─┬ ") + row } else { line("{indent}  │ ") + row })
  }

  for at, row in branch(station, "dam ", station.parents(id).dam, widths[1..]) {
    rows.push(line(if at == 0 { "{indent}  └ " } else { indent + "    " }) + row)
  }

  rows
}

fn line(take text: Text) -> List<Run> { [Run { text, style: widgets.muted }] }
