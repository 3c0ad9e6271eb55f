import ./chance
import ./flocks
import ./plans { Limit, RamCount }
import ./refusals { problems_in }
import ./sheets

// The rams have the same places, and the sheet isn't out of date.
fn opens_the_same(station: Flock, mating: Plan, limit: chance.Percent = 6.25) -> Bool {
  sheet = Sheet(rows_for(station, Outcome(station, mating, limit)))
  read(station, sheets.of(station, mating, limit)) == Opened { mating, sheet }
}

test "only the tag and the mob of a join are read, and drafts are worked out afresh" {
  station = flocks.three_mobs()
  mating = read(station, "{sheets.header}y9,join,,FLAT\nE3,draft,Flat,Hill\n").mating
  expect mating == plans.of(station, [("R1", "Flat")])
  expect sheets.of(station, mating)
    == "{sheets.header}R1,join,Rams,Flat\nE1,hold,Flat,\nE2,hold,Flat,\n"
}

test "rows go by mob, and then by the records' order" {
  station = flocks.of([
    "Z,,ram,,,,,", "Y,,ram,,,,Shed,", "X,,ram,,,,,", "W,,ram,,,,,",
    "B1,,ewe,,W,,b,", "A2,,ewe,,Y,,a,", "A1,,ewe,,Y,B1,A,", "A3,,ewe,,Z,A1,A,", "N,,ewe,,X,B1,,",
  ])
  mating = plans.of(station, [("X", "No paddock"), ("W", "b"), ("Y", "a"), ("Z", "a")])
  expect sheets.of(station, mating, 0).lines()[1..] == [
    "Z,join,,a", "Y,join,Shed,a", "W,join,,b", "X,join,,",
    "A2,draft,a,", "A1,draft,A,", "A3,draft,A,", "B1,draft,b,a", "N,draft,,a",
  ]
}

test "a plan may have been through a spreadsheet" {
  station = flocks.three_mobs()
  text =
    "\u{feff}Tag, Action,From,To\r\n,,,\r\n\r\n\" r 2\", JOIN ,Elsewhere, hill \r\n?,Hold,,?\r\n"
  expect read(station, text).mating == plans.of(station, [("R2", "Hill")])
}

test "another header is refused, and nothing else is" {
  text = each("", "tag,action,to,from\n", "tag,action,from\n", "tag,action,from,to,note\nR9,mate\n")
  expect problems_in(() => read(flocks.three_mobs(), text))
    == ["1: the header isn't tag,action,from,to"]
}

test "each wrong row is refused, even after another, and up to a row that isn't CSV" {
  rows = """
    R1,join,Rams,No paddock
    R1,join,Rams,Flat
    R2,join,Rams,
    R3,join,Rams,Top
    R3,join,Rams,Top
    ,join,,Top
    E1,draft,Flat,HillR2,join,Rams,Top
    "R2,join
    """
  found = problems_in(() => read(flocks.three_mobs(), sheets.header + rows))
  expect found[..6] == [
    "2: R1 is joined to no mob: there are no active ewes in No paddock",
    "3: R1 is joined more than once",
    "4: R2 is joined to no mob: there are no active ewes without a paddock",
    "6: R3 is joined more than once",
    `7: no animal has the tag ""`,
    "8: a row has a different number of cells than the header",
  ]
  expect found.size == 7 and found[6].starts_with("9: ")
}

test "any saved plan opens the same" (seed: u32, rams: RamCount, limit: Limit) {
  (station, mating) = plans.drawn(seed, rams, ewes: 20)
  expect opens_the_same(station, mating, limit.percent)
}

test "the counts, the lists and the file agree on where every ewe goes" (seed: u32, limit: Limit) {
  (station, mating) = plans.drawn_with_small_lots(seed)
  drafted = Outcome(station, mating, limit.percent)

  // Move the ewes as the yards would, from the file alone.
  var mobs = mating.mobs.map(group => group.ewes), moves = List<(Id, MobId?)>()
  for line in write(rows_for(station, drafted)).lines() {
    [tag, "draft" | "hold", _, name] = line.split(',').list() else continue
    (ewe, to) = (flocks.id(station, tag), mating.mobs.find_where(each => each.name() == name))
    for edit ewes in mobs { ewes.retain(other => other != ewe) }
    if to is some(mob) { mobs[mob].push(ewe) }
    moves.push((ewe, to))
  }

  expect drafted.mobs.flat_map(mob => mob.leavers).map(each => (each.pairing.ewe, each.to)) == moves
  for mob, tally in drafted.mobs {
    expect tally.ewes.sorted() == mobs[mob].sorted()
    expect tally.drafted_in == moves.count(((_, to)) => to == some(mob))
  }
}

const awkward: List<Text> = [
  "No paddock",
  "",
  ",",
  "\"",
  "\n",
  "\r",
  " ",
  "=",
  "'",
  "-",
  "0",
  "É",
  "\u{feff}",
  "\u{a0}",
  "\u{0}",
  "\u{85}",
  "x",
]

fn cell(choices: [u8]) -> Text {
  choices.map(choice => awkward[choice % awkward.size]).join("").replace("\"", "\"\"")
}

test "a saved plan opens the same, whatever its tags and paddocks" (
  names: [([u8; 2], [u8; 2]); 4],
) {
  var rows: List<Text> = ["A,,ewe,,,,,", "B,,ewe,,,,No paddock,"]
  for at, (tag, name) in names {
    rows.push("\"{cell(tag)}R{at}{cell(name)}\",,ram,,,,\"{cell(tag)}\",")
    rows.push("E{at},,ewe,,,,\"{cell(name)}\",")
  }

  station = flocks.of(rows)
  for first in 0..Plan(station).mobs.size {
    var mating = Plan(station)
    for at, ram in plans.active_rams(station) { mating.join(ram, (first + at) % mating.mobs.size) }
    expect opens_the_same(station, mating)
  }
}
