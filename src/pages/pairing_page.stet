// One ram with one ewe, and the shared ancestors that their lamb's inbreeding comes from.
import extra/term_ui as ui
import /src/ancestors { Lines, Share }
import /src/app { Link }
import /src/chance { Percent }
import /src/flock { Flock }
import /src/pedigree { Id }
import /src/ranking { Pairing }
import ./widgets

pub type PairingPage {
  ram: Id,
  pairing: Pairing,
  shares: Frozen<List<Share>>,
  selected: Size = 0,
  // The lines to the selected ancestor, or none if the pair have no shared ancestor.
  lines: Lines? = none,
}

const columns = [
  ui.TableColumn { title: "Shared ancestor", width: :fit },
  ui.TableColumn { title: "Sex", width: :fit },
  ui.TableColumn { title: "Born", width: :fit },
  ui.TableColumn { title: "Adds", width: :fixed(8), align: :right },
  ui.TableColumn { title: "Own inbreeding", width: :fixed(15), align: :right },
  ui.TableColumn { title: "" },
]

// However long the lines are, they leave room for the titles and three ancestors.
const fewest_table_rows = 4

pub fn PairingPage.new(station: Flock, ram: Id, pairing: Pairing) -> PairingPage {
  shares = Frozen.of(ancestors.shares(station.kinship, ram, pairing.ewe))
  var page = PairingPage { ram, pairing, shares }
  if not page.shares.is_empty() { page.select(station, 0) }
  page
}

fn PairingPage.select(edit self, station: Flock, row: Size) {
  @selected = row
  @lines =
    ancestors.closest_lines(station.kinship.pedigree, @ram, @pairing.ewe, @shares[row].ancestor)
}

pub fn PairingPage.show(edit self, station: Flock, limit: Percent) -> Link? {
  @heading(station, limit)
  if @shares.is_empty() {
    ui.label("They have no shared ancestor in the records.")
    return none
  }

  ui.with_size((_, rows) => {
    @show_ancestors(station)
    ui.column(height: :at_most(max(rows - fewest_table_rows, 0)), () => @show_lines(station))
  })

  if ui.is_pressed(:enter, help: "open") { :animal(@shares[@selected].ancestor) } else { none }
}

fn PairingPage.show_ancestors(edit self, station: Flock) {
  selected = ui.table_list("ancestors", columns, @shares.size, @selected, (row, column) => {
    share = @shares[row]
    match column {
      0 => widgets.Detail.tag.show(station, share.ancestor)
      1 => widgets.Detail.sex.show(station, share.ancestor)
      2 => widgets.Detail.born.show(station, share.ancestor)
      3 => ui.label(chance.text(share.inbreeding), align: :right)
      4 => ui.label(chance.text(station.kinship.inbreeding[share.ancestor]), align: :right)
      else => {}
    }
  })

  if selected != @selected { @select(station, selected) }
}

fn PairingPage.show_lines(self, station: Flock) {
  lines = @lines else return
  ancestor = station.animals[@shares[@selected].ancestor]
  ui.separator()
  ui.label("Closest lines that meet at {ancestor.tag}", style: widgets.heading)
  ui.text("Ram {line_text(station, lines.from_ram)}")
  ui.text("Ewe {line_text(station, lines.from_ewe)}")
}

fn PairingPage.heading(self, station: Flock, limit: Percent) {
  (ram, ewe) = (station.animals[@ram], station.animals[@pairing.ewe])
  ui.label("{ram.tag} with {ewe.tag}", style: widgets.heading)
  is_over = chance.is_over(@pairing.inbreeding, limit)
  verdict = if is_over { "OVER LIMIT" } else { "within the limit" }
  ui.label(
    "Lamb's inbreeding: {chance.text(@pairing.inbreeding)}, {verdict}",
    style: widgets.flagged_if(is_over),
  )

  if [@ram, @pairing.ewe].any(id => station.kinship.pedigree.gaps(id) > 0) {
    ui.label(
      "Some parents or grandparents are unknown, so it could be higher.",
      style: widgets.gap_style,
    )
  }
}

fn line_text(station: Flock, line: [Id]) -> Text {
  var text = station.animals[line[0]].tag
  for id in line[1..] {
    parent = station.animals[id]
    text.add(" → {if parent.sex is :ewe { "dam" } else { "sire" }} {parent.tag}")
  }

  text
}
