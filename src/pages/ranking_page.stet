// The available rams, ranked for one group of ewes.
import extra/term_ui as ui
import extra/tui
import /src/app { Link }
import /src/chance { Percent }
import /src/flock { Flock }
import /src/groups { Group }
import /src/pedigree { Id }
import /src/plan { MobId, Plan }
import /src/ranking { Candidate }
import ./widgets

pub type RankingPage {
  group: Frozen<Group>,
  // This is none for a search or one ewe, which no ram can be joined to.
  mob: MobId?,
  // The limit that `rams` was worked out with.
  limit: Percent,
  rams: Frozen<List<Candidate>>,
  widths: Widths,
  selected: Size = 0,
}

// The cells that the table needs for all the rams, and not just those on the screen. `before_flag`
// is for the place, the tag and the two figures, with a space after each.
data Widths { before_flag: Int, flag: Int, gaps: Int }

const flag_words = "OVER LIMIT"

const in_this_mob = "*"
const in_another_mob = "+"

table Column | title: Str | align: ui.Align {
  place      | "#"        | :right
  mark       | " "        | :left
  ram        | "Ram"      | :left
  average    | "Average"  | :right
  worst      | "Worst"    | :right
  flag       | "Flag"     | :left
  gaps       | "Gaps"     | :left
}

pub fn RankingPage.new(
  station: Flock,
  take group: Group,
  limit: Percent,
  mob: MobId? = none,
) -> RankingPage {
  rams = Frozen.of(ranking.rank(station, group.ewes, limit))
  RankingPage { group: Frozen.of(group), mob, limit, widths: Widths(station, rams.value), rams }
}

pub fn RankingPage.show(edit self, station: Flock, limit: Percent, edit mating: Plan) -> Link? {
  // The order doesn't depend on the limit, so the same ram stays selected.
  if limit != @limit {
    (@limit, @rams) = (limit, Frozen.of(ranking.rank(station, @group.ewes, limit)))
    @widths = Widths(station, @rams.value)
  }

  ewes = @group.ewes.size.with_noun("ewe", "ewes")
  ui.label("Rams for {@group.name} ({ewes})", style: widgets.heading)
  if @rams.is_empty() {
    ui.label("The records have no active rams.")
    return none
  }

  flagged = "Flagged: {@rams.count(ram => ram.is_flagged())} of {@rams.size}"
  ui.with_size(height: :fixed(1), (width, _) => {
    summary = "Ranked by their lambs' average inbreeding. {flagged}"
    ui.label(
      if summary.size <= width { summary } else { "Ranked by average inbreeding. {flagged}" }
    )
  })

  with_gaps = @group.ewes.count(ewe => station.kinship.pedigree.gaps(ewe) > 0)
  if with_gaps > 0 {
    ui.label("Ewes with an unknown parent or grandparent: {with_gaps}", style: widgets.gap_style)
  }

  ui.with_size((width, _) => @show_table(station, mating, width))

  ram = @rams[@selected].ram
  if @mob is some(mob) {
    show_place(station, mating, ram)
    help = if mating.places.get(ram) == some(mob) { "free" } else { "join" }
    if ui.is_pressed(:char('j'), help: help) { mating.join_or_free(ram, mob) }
  }

  if ui.is_pressed(:enter, help: "his pairings") { return :ram(ram, @group.value) }
  if ui.is_pressed(:char('a'), help: "his family") { return :animal(ram) }
  none
}

// Names a ram's mob, and explains the marks if there's room.
fn show_place(station: Flock, mating: Plan, ram: Id) {
  place = mating.places.get(ram).map(mob => "in {mating.mobs[mob].name()}") else "free"
  sentence = "{station.animals[ram].tag} is {place}"
  with_marks = "{sentence}   ({in_this_mob} this mob, {in_another_mob} another)"
  ui.with_size(height: :fit, (width, _) => {
    ui.text(if tui.display_width(with_marks) <= width { with_marks } else { sentence })
  })
}

fn RankingPage.mark(self, mating: Plan, ram: Id) -> Str {
  mob = mating.places.get(ram) else return ""
  if @mob == some(mob) { in_this_mob } else { in_another_mob }
}

// Electronic tags differ only in their last digits, so on a narrow screen, this leaves out the Gaps
// column, and then the flag's count of ewes, in preference to cutting anything short.
fn RankingPage.show_table(edit self, station: Flock, mating: Plan, width: Size) {
  // The table keeps one cell for its scroll bar, even if that isn't shown. A mark takes one, and
  // another for the space after it.
  has_marks = @mob is not none
  room = width - 1 - @widths.before_flag - if has_marks { 2 } else { 0 }
  has_gaps = @widths.flag + 1 + @widths.gaps <= room
  has_count = @widths.flag <= room

  // A column that's fitted never narrows by itself, even if its flags have since been shortened.
  widest_flag: Size = if has_gaps { room - 1 - @widths.gaps } else { max(room, flag_words.size) }
  shown =
    Column.all.filter(each => (has_gaps or each is not :gaps) and (has_marks or each is not :mark))
  columns = shown.map(each => ui.TableColumn {
    title: each.title,
    width: match each {
      :flag => :at_most(widest_flag)
      :gaps => :fill
      else => :fit
    },
    align: each.align,
  })

  @selected = ui.table_list("rams", columns, @rams.size, @selected, (row, at) => {
    (column, candidate) = (shown[at], @rams[row])
    style = if column is :gaps {
      widgets.gap_style
    } else {
      widgets.flagged_if(candidate.is_flagged())
    }

    text = column.cell(station, row + 1, @mark(mating, candidate.ram), candidate, has_count)
    ui.label(text, style: style, align: column.align)
  })
}

fn Widths.new(station: Flock, rams: [Candidate]) -> Widths {
  Widths {
    before_flag: [Column.place, :ram, :average, :worst].sum(each => each.width(station, rams) + 1),
    flag: Column.flag.width(station, rams),
    gaps: Column.gaps.width(station, rams),
  }
}

fn Column.width(self, station: Flock, rams: [Candidate]) -> Int {
  var widest = @title.size
  for row, candidate in rams {
    widest = max(widest, tui.display_width(@cell(station, row + 1, "", candidate, has_count: true)))
  }

  widest
}

fn Column.cell(
  self,
  station: Flock,
  place: Int,
  mark: Str,
  candidate: Candidate,
  has_count: Bool,
) -> Text {
  match self {
    :place => "{place}"
    :mark => mark
    :ram => station.animals[candidate.ram].tag
    :average => "{candidate.average}%"
    :worst => chance.text(candidate.worst)
    :flag if not candidate.is_flagged() => ""
    :flag if not has_count => flag_words
    :flag => "{flag_words} with {candidate.ewes_over_limit.with_noun("ewe", "ewes")}"
    :gaps => widgets.gaps_text(station, candidate.ram)
  }
}
