import extra/tui
import /src/flocks
import /src/screens {
  a_ram_in_each, after, down, escape, r1_in_flat, r2_in_flat, r2_in_hill, rams_shown,
}

test "the groups are the paddocks with active ewes" {
  expect after("g") == ["Choose a group of ewes", "Paddock Ewes", "Hill 1", "River Flat 3"]
}

test "choosing a group ranks the rams, and flags one whose average is good" {
  expect after("g{down}\r") == [
    "Rams for River Flat (3 ewes)",
    "Ranked by their lambs' average inbreeding. Flagged: 1 of 3",
    "Ewes with an unknown parent or grandparent: 3",
    "# Ram Average Worst Flag Gaps",
    "1 R3 0.000% 0.000% 6 of 6 unknown",
    "2 R1 4.167% 12.500% OVER LIMIT with 1 ewe 5 of 6 unknown",
    "3 R2 6.250% 6.250% 5 of 6 unknown",
    "R3 is free (* this mob, + another)",
  ]
}

test "the active ewes that a search has found are a group" {
  rows = after("y2022\rr")
  expect rows[0] == "Rams for year 2022 (2 ewes)"
  expect rows[5] == "2 R2 6.250% 6.250% 5 of 6 unknown"
  expect after("te\rpriver\rr")[0] == "Rams for tag e, paddock river (3 ewes)"
  expect after("r")[0] == "Rams for the whole flock (4 ewes)"
}

test "one active ewe is a group" { expect after("tL1\r\rr")[0] == "Rams for L1 (1 ewe)" }

test "rams aren't ranked without an active ewe" {
  keys = each("tD1\r", "tD1\r\r", "tR1\r", "tR1\r\r")
  expect after("{keys}r") == after(keys)
  expect after("g\r", flocks.of([]))[1] == "The records have no active ewes."
}

test "it says so if there's no ram to rank" {
  expect after("g\r\ra", flocks.of(["E,,ewe,,,,,"]))
    == ["Rams for No paddock (1 ewe)", "The records have no active rams."]
}

test "a opens the selected ram's family" { expect after("g{down}\r{down}a")[0] == "R1" }

type Generations = Int where 2 <= it <= 60

// A ewe's lamb by a ram who is n generations above her has an inbreeding of 1/2^(n+1).
data Ewe { below_r1: Generations?, below_r2: Generations? }

// R1 heads a line of sons and R2 a line of daughters, and the ewes of Flat descend from those.
fn two_lines(ewes: [Ewe]) -> Flock {
  var rows: List<Text> = [
    "R1,,ram,,,,,", "R2,,ram,,,,,", "Son1,,ram,,R1,,,sold", "Daughter1,,ewe,,R2,,,sold",
  ]
  for n in 2..60 {
    rows.push("Son{n},,ram,,Son{n - 1},,,sold")
    rows.push("Daughter{n},,ewe,,,Daughter{n - 1},,sold")
  }

  for at, ewe in ewes {
    sire = ewe.below_r1.map(n => "Son{n - 1}") else ""
    dam = ewe.below_r2.map(n => "Daughter{n - 1}") else ""
    rows.push("E{at},,ewe,,{sire},{dam},Flat,")
  }

  flocks.of(rows)
}

test "the lower average comes first, however little lower it is" {
  // R2 has the worse pairing, but R1's add up to 1/2^61 more than his.
  station = two_lines([
    Ewe { below_r1: 5, below_r2: 4 },
    Ewe { below_r1: 5, below_r2: 60 },
    Ewe { below_r1: 59, below_r2: none },
  ])
  expect rams_shown(station)
    == ["1 R2 1.042% 3.125% 6 of 6 unknown", "2 R1 1.042% 1.563% 6 of 6 unknown"]
}

test "rams with the very same average go by the worst pairing" {
  station = two_lines([Ewe { below_r1: 4, below_r2: 5 }, Ewe { below_r1: none, below_r2: 5 }])
  expect rams_shown(station)
    == ["1 R2 1.563% 1.563% 6 of 6 unknown", "2 R1 1.563% 3.125% 6 of 6 unknown"]
}

// Counts up to the first figure that isn't below the true average of these lambs.
fn average_by_hand(lambs: [Generations?]) -> Text {
  total = lambs.sum(lamb => lamb.map(n => i128(1 << (60 - n))) else 0)
  var shown = 0
  while i128(shown) * lambs.size * (1 << 61) < total * 100_000 { shown += 1 }
  "{shown / 1000}.{(shown % 1000).zero_pad(3)}%"
}

type FewEwes = List<Ewe> where 1 <= it.size <= 5

test "the screen has the true averages rounded up, for each size of group" (related: FewEwes) {
  var ewes = copy related
  while ewes.size <= 25 {
    shown = rams_shown(two_lines(ewes))
    expect shown.any(row => row.contains("R1 {average_by_hand(ewes.map(ewe => ewe.below_r1))} "))
    expect shown.any(row => row.contains("R2 {average_by_hand(ewes.map(ewe => ewe.below_r2))} "))
    ewes.push(Ewe { below_r1: none, below_r2: none })
  }
}

// Flat has this many ewes. The first few have these sires, and all other parents are unknown. R1 is
// by S1.
fn flat(size: Size, sires: [Str], last_row: Str = "") -> Flock {
  var rows: List<Text> = ["S1,,ram,2018,,,,sold", "R1,,ram,2021,S1,,Rams,active"]
  for at in 0..size {
    rows.push("E{at + 1},,ewe,2023,{sires.get(at) else ""},,Flat,active")
  }

  rows.push(last_row)
  flocks.of(rows)
}

test "an average that fits in three decimals is shown as it is" {
  (size, average) = each((5, "2.500%"), (100, "0.125%"), (250, "0.050%"))
  expect rams_shown(flat(size, ["S1"]))
    == ["1 R1 {average} 12.500% OVER LIMIT with 1 ewe 5 of 6 unknown"]
}

test "an average that's exactly at the limit isn't shown above it" {
  expect rams_shown(flat(5, ["R1", "R1"]), keys: "l10\r")
    == ["1 R1 10.000% 25.000% OVER LIMIT with 2 ewes 5 of 6 unknown"]
}

test "any other average is rounded up to the next thousandth" {
  (size, average) = each((6, "2.084%"), (1_000, "0.013%"))
  expect rams_shown(flat(size, ["S1"]))
    == ["1 R1 {average} 12.500% OVER LIMIT with 1 ewe 5 of 6 unknown"]
}

test "an unrelated ram's average is 0" {
  expect rams_shown(flat(5, [])) == ["1 R1 0.000% 0.000% 5 of 6 unknown"]
}

test "rams that show the same average go by their true ones" {
  station = flat(50_000, ["S1", "S1", "S1", "R2"], last_row: "R2,,ram,2021,,,Rams,active")
  expect rams_shown(station) == [
    "1 R2 0.001% 25.000% OVER LIMIT with 1 ewe 6 of 6 unknown",
    "2 R1 0.001% 12.500% OVER LIMIT with 3 ewes 5 of 6 unknown",
  ]
}

fn squeezed_rows(frame: tui.Frame) -> List<Text> {
  frame.text().replace("┃", "").lines().map(row => screens.squeezed(row))
}

test "a narrow ranking has its tags, figures and flags whole" {
  tags = List.filled_by(12, at => "982 0001234560{(at + 1).zero_pad(2)}")
  rows =
    tags.map(tag => "{tag},,ram,,,,,") + List.filled_by(120, at => "E{at},,ewe,,{tags[0]},,Flat,")
  station = flocks.of(rows)

  narrow = squeezed_rows(screens.frame_after(station, "g\r", (60, 24)))
  expect narrow[2].ends_with("Flagged: 1 of 12")
  expect narrow[4] == "# Ram Average Worst Flag"
  expect narrow[5..16] == List.filled_by(11, at => "{at + 1} {tags[at + 1]} 0.000% 0.000%")
  expect narrow[16] == "12 982 000123456001 25.000% 25.000% OVER LIMIT"
  expect rams_shown(station).last()
    == "12 982 000123456001 25.000% 25.000% OVER LIMIT with 120 ewes 6 of 6 unknown"
}

type TagWidth = Int where 2 <= it <= 20
type Daughters = Int where 0 <= it <= 12

// A ram with a known pedigree has no gaps, and any other has six.
data Ram { tag_width: TagWidth, daughters: Daughters, is_pedigree_known: Bool }

type Rams = List<Ram> where 1 <= it.size <= 14
type ScreenWidth = Int where 60 <= it <= 85
type ScreenHeight = Int where 8 <= it <= 20

fn flock_with(rams: [Ram], filler: Str) -> Flock {
  var rows: List<Text> = ["S,,ram,,SS,SD,,sold", "D,,ewe,,DS,DD,,sold", "E,,ewe,,,,,"]
  for at, ram in rams {
    tag = "R{at.hex(1)}{filler.repeat((ram.tag_width - 2) / tui.display_width(filler))}"
    rows.push("{tag},,ram,,{if ram.is_pedigree_known { "S,D" } else { "," }},,")
    for ewe in 0..ram.daughters { rows.push("E{at}-{ewe},,ewe,,{tag},,,") }
  }

  flocks.of(rows)
}

// Takes the table from a screen that has room for all of it, and leaves out no more than it must
// for each row to fit in this many cells.
fn rows_that_fit(wide: tui.Frame, room: Int) -> List<Text> {
  whole = wide.text().lines()[4..wide.rows - 2].filter(row => not row.is_blank())
  without_gaps = whole.map(row => {
    before_gaps = row.strip_suffix(" of 6 unknown") else return row.trim_suffix("Gaps")
    before_gaps.cut_last(' ').0
  })

  without_count = without_gaps.map(row => row.cut_text(" with ").0)
  fitting = [whole, without_gaps, without_count].first_where(rows => {
    rows.all(row => tui.display_width(row[1..].trim_end()) <= room)
  }) else panic("the tags are too long")

  fitting.map(row => screens.squeezed(row))
}

test "any ranking leaves out just what has no room, and cuts nothing short" (
  rams: Rams,
  is_double_width: Bool,
  has_marks: Bool,
  steps: [(ScreenWidth, ScreenHeight, Bool); 3],
) {
  station = flock_with(rams, if is_double_width { "７" } else { "7" })
  var screen = screens.Screen(station)
  open_ranking = if has_marks { "g\rj" } else { "r" }
  screen.session.send_keys(open_ranking)

  // The page stays open while the screen's size and the limit change.
  for (width, height, has_flags) in steps {
    set_limit = if has_flags { "l5\r" } else { "l30\r" }
    screen.session.resize((width, height))
    screen.session.send_keys("{set_limit}\x1b[H")
    wide = screens.frame_after(station, "{set_limit}{open_ranking}", (120, 24))
    for place in 1..=rams.size {
      frame = screen.render(station)
      screen.session.send_keys(down)

      // The page has a margin on each side, and the table always keeps a cell for its scroll bar.
      (expected, shown) = (rows_that_fit(wide, width - 3), squeezed_rows(frame))
      expect shown[4] == expected[0] and shown.has(expected[place])

      summary = squeezed_rows(wide)[2]
      flagged = squeezed_rows(wide).count(row => row.contains("OVER LIMIT"))
      expect shown[2].ends_with("Flagged: {flagged} of {rams.size}")
      expect shown[2] == summary or summary.size > width - 2
    }
  }
}

test "a mob's ranking marks its own rams and other mobs', and is otherwise the same" {
  expect after("{r2_in_hill}{r1_in_flat}", flocks.three_mobs()) == [
    "Rams for Flat (3 ewes)",
    "Ranked by their lambs' average inbreeding. Flagged: 2 of 3",
    "Ewes with an unknown parent or grandparent: 3",
    "# Ram Average Worst Flag Gaps",
    "1 R3 0.000% 0.000% 6 of 6 unknown",
    "2 + R2 8.334% 25.000% OVER LIMIT with 1 ewe 6 of 6 unknown",
    "3 * R1 16.667% 25.000% OVER LIMIT with 2 ewes 6 of 6 unknown",
    "R1 is in Flat (* this mob, + another)",
  ]
}

test "j moves a ram from another mob, and then frees him" {
  (keys, row, place) = each(
    ("g\r{down}", "2 + R2 ", "R2 is in Hill "),
    (r2_in_flat, "2 * R2 ", "R2 is in Flat "),
    ("{r2_in_flat}j", "2 R2 ", "R2 is free "),
  )
  rows = after("{a_ram_in_each}{keys}", flocks.three_mobs())
  expect rows[5].starts_with(row) and rows[7].starts_with(place)
  expect rows[4].starts_with("1 + R3 ") and rows[6].starts_with("3 * R1 ")
}

test "a ranking that Esc goes back to follows the plan" {
  rows = after("{r2_in_hill}{r2_in_flat}{escape}{escape}", flocks.three_mobs())
  expect rows[0] == "Rams for Hill (2 ewes)" and rows[5].starts_with("2 + R2 ")
  expect rows[7].starts_with("R2 is in Flat ")
}

test "a ranking for a search or one ewe has no j, and no marks" {
  (station, keys) = (flocks.three_mobs(), each("fpflat\rr", "ftE1\r\rr"))
  expect after("{a_ram_in_each}{keys}j", station) == after(keys, station)
  expect after("{keys}jg\r", station) == after("g\r", station)
}

test "the marks fit beside the longest tags at 60 columns" {
  tags = List.filled_by(133, at => "982 {at.zero_pad(16)}")
  rows = tags.map(tag => "{tag},,ram,,S,,,")
    + ["E1,,ewe,,S,,Flat,", "E2,,ewe,,S,,The Long Paddock By The River,"]
  station = flocks.of(rows)

  keys = "g\r\x1b[Fjg{down}\r\x1b[F\x1b[Aj"
  narrow = squeezed_rows(screens.frame_after(station, keys, (60, 24)))
  expect narrow[2].ends_with("Flagged: 133 of 133")
  expect narrow[20..23] == [
    "132 * {tags[131]} 12.500% 12.500% OVER LIMIT",
    "133 + {tags[132]} 12.500% 12.500% OVER LIMIT",
    "{tags[131]} is in The Long Paddock By The River",
  ]
}
