// One mob of the plan, with its rams, the animals to remove from it, and the ewes that leave it.
import extra/term_ui as ui
import extra/tui
import /src/app { Link }
import /src/chance
import /src/flock { Flock }
import /src/outcome { Leaver, Outcome }
import /src/pedigree { Id }
import /src/plan { MobId }
import ./widgets

pub type MobPage { mob: MobId, selected: Size = 0 }

// Electronic tags differ only in their last digits, so it's a mob's name that's cut if anything is.
const columns = [
  ui.TableColumn { title: "Ewe", width: :fit },
  ui.TableColumn { title: "Worst ram", width: :fit },
  ui.TableColumn { title: "Figure", width: :fit, align: :right },
  ui.TableColumn { title: "Goes to" },
]

// A tag can have single spaces in it, so tags in a row are further apart than that.
const tag_gap = "   "

pub fn MobPage.new(mob: MobId) -> MobPage { MobPage { mob } }

pub fn MobPage.show(edit self, station: Flock, drafted: Outcome) -> Link? {
  mob = drafted.mobs[@mob]
  rams = if mob.rams.is_empty() { "NO RAM" } else { mob.rams.size.with_noun("ram", "rams") }
  ui.label("{mob.name}: {rams}", style: widgets.heading)
  ui.with_size((width, rows) => {
    // Most of the screen is kept for the ewes that leave. The rams may take a third of it, or if
    // there are animals to remove, each list may take a fifth, since that one has a heading too.
    most_rows = max(if mob.removed.is_empty() { rows / 3 } else { rows / 5 }, 1)
    if show_tags(station, "rams", mob.rams, width, most_rows) {
      ui.label("Tab moves between the rams and the ewes.", style: widgets.muted)
    }

    ui.separator()
    if not mob.removed.is_empty() { show_removed(station, mob.removed, width, most_rows) }
    if not mob.leavers.is_empty() {
      @show_leavers(station, drafted, mob.leavers)
    } else if mob.removed.all(id => station.animals[id].sex is not :ewe) {
      ui.label("No ewe leaves.")
    }
  })

  chosen = try mob.leavers.get(@selected)
  if ui.is_pressed(:enter, help: "shared ancestors") {
    return :pairing(chosen.worst_ram, chosen.pairing)
  }

  none
}

fn show_removed(station: Flock, removed: [Id], width: Size, most_rows: Size) {
  ui.label("To remove from the paddock: {removed.size}", style: widgets.flagged_if(true))
  if show_tags(station, "removed", removed, width, most_rows) {
    ui.label("Tab reaches this list, and the arrows scroll it.", style: widgets.muted)
  }

  ui.separator()
}

// Puts as many whole tags on each row as will fit. Returns true if they need more rows, which Tab
// then reaches.
fn show_tags(station: Flock, name: Str, ids: [Id], width: Size, most_rows: Size) -> Bool {
  tags = ids.map(id => station.animals[id].tag)
  widest = tags.map(tag => tui.display_width(tag)).max() else return false
  rows = tags.chunks(max(width / (widest + tag_gap.size), 1)).map(row => {
    row.map(tag => tag + " ".repeat(widest - tui.display_width(tag))).join(tag_gap)
  })

  is_cut = rows.size > most_rows
  height: ui.Length = :fixed(min(rows.size, most_rows))
  ui.scroll_list(name, rows.size, takes_focus: is_cut, height: height, at => ui.label(rows[at]))
  is_cut
}

fn MobPage.show_leavers(edit self, station: Flock, drafted: Outcome, leavers: [Leaver]) {
  ui.label("Ewes that leave: {leavers.size}", style: widgets.heading)
  ui.autofocus("ewes")
  @selected = ui.table_list("ewes", columns, leavers.size, @selected, (row, column) => {
    leaver = leavers[row]
    match column {
      0 => widgets.Detail.tag.show(station, leaver.pairing.ewe)
      1 => widgets.Detail.tag.show(station, leaver.worst_ram)
      2 => ui.label(chance.text(leaver.pairing.inbreeding), align: :right)
      else => ui.label(
        leaver.to.map(mob => drafted.mobs[mob].name) else "HELD",
        style: widgets.flagged_if(leaver.to is none),
      )
    }
  })

  // This has the whole name, which the table may have no room for.
  chosen = leavers[@selected]
  fate =
    chosen.to.map(mob => "goes to {drafted.mobs[mob].name}") else "is held, and runs with no ram"
  ui.text("{station.animals[chosen.pairing.ewe].tag} {fate}")
}
