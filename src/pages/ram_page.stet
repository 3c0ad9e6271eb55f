// One ram's pairings with each ewe of a group.
import extra/term_ui as ui
import /src/app { Link }
import /src/chance { Percent }
import /src/flock { Flock }
import /src/groups { Group }
import /src/pedigree { Id }
import /src/ranking { Pairing }
import ./widgets

pub type RamPage { ram: Id, group_name: Text, pairings: Frozen<List<Pairing>>, selected: Size = 0 }

const columns = [
  ui.TableColumn { title: "Ewe", width: :fit },
  ui.TableColumn { title: "Lamb's inbreeding", width: :fit, align: :right },
  ui.TableColumn { title: "Flag", width: :fit },
  ui.TableColumn { title: "Gaps" },
]

pub fn RamPage.new(station: Flock, ram: Id, group: Group) -> RamPage {
  pairings = Frozen.of(ranking.pairings(station, ram, group.ewes))
  RamPage { ram, group_name: group.name, pairings }
}

pub fn RamPage.show(edit self, station: Flock, limit: Percent) -> Link? {
  ui.label("{station.animals[@ram].tag} with {@group_name}, worst first", style: widgets.heading)
  @selected = ui.table_list("ewes", columns, @pairings.size, @selected, (row, column) => {
    pairing = @pairings[row]
    is_over = chance.is_over(pairing.inbreeding, limit)
    style = widgets.flagged_if(is_over)
    match column {
      0 => ui.label(station.animals[pairing.ewe].tag, style: style)
      1 => ui.label(chance.text(pairing.inbreeding), style: style, align: :right)
      2 => ui.label(if is_over { "OVER LIMIT" } else { "" }, style: style)
      else => ui.label(widgets.gaps_text(station, pairing.ewe), style: widgets.gap_style)
    }
  })

  chosen = @pairings[@selected]
  if ui.is_pressed(:enter, help: "shared ancestors") { return :pairing(@ram, chosen) }
  if ui.is_pressed(:char('a'), help: "her family") { return :animal(chosen.ewe) }
  none
}
