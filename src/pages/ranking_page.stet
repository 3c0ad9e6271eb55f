// The available rams, ranked for one group of ewes.
import extra/term_ui as ui
import /src/app { Link }
import /src/chance { Percent }
import /src/flock { Flock }
import /src/ranking { Candidate }
import /src/search { Group }
import ./widgets

pub type RankingPage {
  group: Frozen<Group>,
  // The limit that `rams` was worked out with.
  limit: Percent,
  rams: Frozen<List<Candidate>>,
  selected: Size = 0,
}

table Column | title: Str | align: ui.Align {
  place      | "#"        | :right
  ram        | "Ram"      | :left
  average    | "Average"  | :right
  worst      | "Worst"    | :right
  flag       | "Flag"     | :left
  gaps       | "Gaps"     | :left
}

pub fn RankingPage.new(station: Flock, take group: Group, limit: Percent) -> RankingPage {
  rams = Frozen.of(ranking.rank(station, group.ewes, limit))
  RankingPage { group: Frozen.of(group), limit, rams }
}

pub fn RankingPage.show(edit self, station: Flock, limit: Percent) -> Link? {
  // The order doesn't depend on the limit, so the same ram stays selected.
  if limit != @limit {
    (@limit, @rams) = (limit, Frozen.of(ranking.rank(station, @group.ewes, limit)))
  }

  ewes = @group.ewes.size.with_noun("ewe", "ewes")
  ui.label("Rams for {@group.name} ({ewes})", style: widgets.heading)
  if @rams.is_empty() {
    ui.label("The records have no active rams.")
    return none
  }

  flagged = @rams.count(ram => ram.is_flagged())
  ui.label("Ranked by their lambs' average inbreeding. Flagged: {flagged} of {@rams.size}")
  with_gaps = @group.ewes.count(ewe => station.kinship.pedigree.gaps(ewe) > 0)
  if with_gaps > 0 {
    ui.label("Ewes with an unknown parent or grandparent: {with_gaps}", style: widgets.gap_style)
  }

  columns = Column.all.map(each => ui.TableColumn {
    title: each.title,
    width: if each is :gaps { :fill } else { :fit },
    align: each.align,
  })

  @selected = ui.table_list("rams", columns, @rams.size, @selected, (row, column) => {
    Column.all[column].show(station, row + 1, @rams[row])
  })

  ram = @rams[@selected].ram
  if ui.is_pressed(:enter, help: "his pairings") { return :ram(ram, @group.value) }
  if ui.is_pressed(:char('a'), help: "his family") { return :animal(ram) }
  none
}

fn Column.show(self, station: Flock, place: Int, candidate: Candidate) {
  over = candidate.ewes_over_limit.with_noun("ewe", "ewes")
  text: Text = match self {
    :place => "{place}"
    :ram => station.animals[candidate.ram].tag
    :average => "{candidate.average}%"
    :worst => chance.text(candidate.worst)
    :flag => if candidate.is_flagged() { "OVER LIMIT with {over}" } else { "" }
    :gaps => return widgets.gaps(station, candidate.ram)
  }

  ui.label(text, style: widgets.flagged_if(candidate.is_flagged()), align: @align)
}
