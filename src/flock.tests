import ./chance
import ./flocks
import ./pedigrees
import ./records { Year }
import ./refusals { problems_in }
import ./screens { rams_shown }
import ./spellings { Change, respelled }

fn lamb_of(station: Flock, ram: Str, ewe: Str) -> Text {
  chance.text(
    station.kinship.lamb_inbreeding(flocks.id(station, ram), [flocks.id(station, ewe)])[0]
  )
}

test "a parent is found by a replaced tag, in any case or spacing" {
  tag = each("S2", "s2", "S1", "982 0001", "9820001")
  station = flocks.of(["R,,ram,,S2,,,", "E,,ewe,,{tag},,,", "S2,S1;982 0001;s2,ram,,,,,"])
  expect flocks.tags(station, station.listed) == ["R", "E", "S2"]
  expect lamb_of(station, "R", "E") == "12.500%"
}

test "a parent with no row still relates its lambs" {
  station = flocks.of(["R,,ram,,Stud 9,,,", "E,,ewe,,stud9,,,"])
  expect station.animals[station.listed[2]]
    == Animal { tag: "Stud 9", sex: :ram, status: :unlisted, line: 2 }
  expect lamb_of(station, "R", "E") == "12.500%"
}

test "unknown parents relate nobody" {
  station = flocks.of(["R,,ram,,unknown,,,", "E,,ewe,,unknown,,,"])
  expect station.animals.size == 2 and lamb_of(station, "R", "E") == "0.000%"
}

test "a tag can't belong to two animals" {
  rows: List<Text> = ["A,B,ewe,,,,,", "a,,ewe,,,,,", "B,,ewe,,,,,", "C,A,ewe,,,,,"]
  expect problems_in(() => flocks.of(rows)) == [
    "3: the tag a also belongs to the animal on line 2",
    "4: the tag B also belongs to the animal on line 2",
    "5: the tag A also belongs to the animal on line 2",
  ]
}

test "a sire is male and a dam is female" {
  rows: List<Text> = ["R,,ram,,,,,", "E,,ewe,,,,,", "L,,ewe,,E,R,,", "M,,ewe,,X,X,,"]
  expect problems_in(() => flocks.of(rows)) == [
    "4: the sire E is a ewe on line 3",
    "4: the dam R is a ram on line 2",
    "5: the dam X is a ram on line 5",
  ]

  expect problems_in(() => flocks.of(["W,,wether,,,,,", "L,,ewe,,W,,,"])) == []
}

test "a lamb isn't older than its parent" {
  expect problems_in(() => flocks.of(["R,,ram,2021,,,,", "L,,ewe,2020,R,,,", "M,,ewe,2021,R,,,"]))
    == ["3: L was born in 2020, before its sire R in 2021"]
}

test "no animal is its own ancestor" {
  expect problems_in(() => flocks.of(["A,Old,ram,,Old,,,"]))
    == ["2: A is its own ancestor: A, lamb of A"]
  expect problems_in(() => flocks.of(["A,,ram,,,B,,", "B,,ewe,,C,,,", "C,,ram,,A,,,"]))
    == ["2: A is its own ancestor: A, lamb of B, lamb of C, lamb of A"]
}

test "any pedigree is read back, in any order and by either tag" (
  choices: [(u8, u8)],
  keys: [u8; 20],
) {
  family = pedigrees.drawn(choices, 20)
  order = family.ids().sorted_by(id => keys[id])
  station = flocks.of(order.map(id => {
    prefix = if keys[id] % 2 == 0 { "T" } else { "old" }
    sire = family.parents[id].sire.map(each => "{prefix}{each}") else ""
    dam = family.parents[id].dam.map(each => "{prefix}{each}") else ""
    "T{id},old{id},{if id % 2 == 0 { "ram" } else { "ewe" }},,{sire},{dam},,"
  }))

  expect flocks.tags(station, station.listed) == order.map(id => "T{id}")
  for id, parents in family.parents {
    expect station.parents(flocks.id(station, "T{id}")) == Parents {
      sire: parents.sire.map(each => flocks.id(station, "T{each}")),
      dam: parents.dam.map(each => flocks.id(station, "T{each}")),
    }
  }
}

test "any links at all are either read or refused" (links: [(u8, u8)]) {
  var text: Text = flocks.header
  for number, (sire, dam) in links {
    text.add(
      "{number + 1},,{if number % 2 == 0 { "ram" } else { "ewe" }},,{sire % 8},{dam % 8},,\n"
    )
  }

  station = Flock.read(text) catch e {
    expect not e.problems.is_empty()
    return
  }

  expect station.listed.sorted() == station.kinship.pedigree.ids()
}

test "a word for unknown relates nobody, however it's spaced" {
  word = each("not  known", "NotRecorded", "N / A", "not\u{a0}known", "?\u{a0}?", "-\t-")
  station = flocks.of(["R,,ram,,{word},,,", "E,,ewe,,{word},,,"])
  expect station.animals.size == 2 and lamb_of(station, "R", "E") == "0.000%"
}

// Spreadsheets and web pages group an electronic tag's digits with spaces that don't break.
test "any kind of space in a tag is ignored" {
  tag = "982{each("\u{a0}", "\u{202f}", "\t")}0001"
  station = flocks.of(["S,982 0001,ram,,,,,", "R,,ram,,S,,,", "E,,ewe,,{tag},,,"])
  expect station.animals.size == 3 and lamb_of(station, "R", "E") == "12.500%"
  expect problems_in(() => flocks.of(["9820001,,ewe,,,,,", "{tag},,ewe,,,,,"])).size == 1
}

// With so few tags, rows often clash or name each other. Row n has the tag n, and 4 has no row.
type Tag = Int where 0 <= it <= 4
data Entry { was: Tag?, is_ewe: Bool, born: Year?, sire: Tag?, dam: Tag? }

fn owner_in(entries: [Entry], tag: Tag) -> Int? {
  List.filled_by(entries.size, at => at).first_where(at => at == tag or entries[at].was == tag)
}

fn parents_in(entries: [Entry], at: Int) -> List<Int> {
  [entries[at].sire, entries[at].dam].filter_map(tag => owner_in(entries, try tag))
}

// Says whether the notes' rules refuse this row.
fn is_at_fault(entries: [Entry], at: Size) -> Bool {
  lamb = entries[at]
  if owner_in(entries, at) != at or (lamb.was is some(was) and owner_in(entries, was) != at) {
    return true
  }

  for (written, is_dam) in [(lamb.sire, false), (lamb.dam, true)] {
    tag = written else continue
    parent = owner_in(entries, tag).map(row => entries[row]) else {
      // A parent with no row has the sex that it's first named with.
      first =
        entries.first_where(each => each.sire == tag or each.dam == tag) else panic("it's named")
      if (first.sire != tag) != is_dam { return true }
      continue
    }

    if parent.is_ewe != is_dam or (parent.born else 0) > (lamb.born else 9999) { return true }
  }

  false
}

fn ancestors_in(entries: [Entry], at: Size) -> List<Int> {
  var above = parents_in(entries, at)
  for _ in entries { above += above.flat_map(each => parents_in(entries, each)) }
  above
}

fn is_own_ancestor(entries: [Entry], at: Size) -> Bool { ancestors_in(entries, at).has(at) }

fn is_older_than_ancestor(entries: [Entry], at: Size) -> Bool {
  ancestors_in(entries, at).any(each => (entries[each].born else 0) > (entries[at].born else 9999))
}

fn cell_for(tag: Tag?) -> Text { tag.map(number => "T{number}") else "" }

type Entries = List<Entry> where it.size <= 4

test "records are refused only if they can't be true, with the lines to mend" (entries: Entries) {
  var text: Text = flocks.header
  for at, entry in entries {
    (was, sire, dam) = (cell_for(entry.was), cell_for(entry.sire), cell_for(entry.dam))
    born = entry.born.map(year => "{year}") else ""
    text.add("T{at},{was},{if entry.is_ewe { "ewe" } else { "ram" }},{born},{sire},{dam},,\n")
  }

  var refused = List<Int>()
  _ = Flock.read(text) catch e { refused = e.problems.map(problem => problem.line - 2) }

  rows = List.filled_by(entries.size, at => Size(at))
  expect rows.all(at => refused.has(at) or not is_at_fault(entries, at))
  expect refused.all(at => {
    is_at_fault(entries, at) or is_own_ancestor(entries, at) or is_older_than_ancestor(entries, at)
  })

  expect not refused.is_empty() or not rows.any(at => is_older_than_ancestor(entries, at))

  // One line is enough for a loop.
  in_loops = rows.filter(at => is_own_ancestor(entries, at))
  expect in_loops.is_empty() or in_loops.any(at => refused.has(at))
}

// Text that's pasted from a web page or a message can bring these with it.
test "a sire's tag that looks the same as his own is his" {
  tag = each("R-1\u{200b}", "\u{202a}R-1\u{202c}", "\u{feff}R-1", "R\u{2011}1", "R–1")
  station = flocks.of(["R-1,,ram,,,,,", "E,,ewe,,{tag},,,"])
  expect lamb_of(station, "R-1", "E") == "25.000%"
}

test "however a tag is written, it means its one animal" (changes: [Change; 7]) {
  tag = respelled("Ké 2-07", changes)
  names = each("Ké 2-07,", "R,Ké 2-07")
  station = flocks.of(["{names},ram,,,,,", "Ké 20-7,Ke 2-07,ram,,,,,", "E,,ewe,,\"{tag}\",,,"])
  expect station.with_tag(tag) == station.listed[0]
  expect station.parents(flocks.id(station, "E")).sire == station.listed[0]
  expect problems_in(() => flocks.of(["{names},ram,,,,,", "\"{tag}\",,ewe,,,,,"])).size == 1
}

test "a word for unknown relates nobody, however it's punctuated" {
  word = each("#N/A", "N.A.", "unk.", "(unknown)", "? unknown", "not-known", "…", "*")
  station = flocks.of(["R,,ram,,{word},,,", "E,,ewe,,{word},,,"])
  expect station.animals.size == 2 and lamb_of(station, "R", "E") == "0.000%"
}

test "sires that aren't known relate nobody, but a numbered syndicate is one animal" {
  (sire, row) = each(
    ("N/K", "1 R1 0.000% 0.000% 6 of 6 unknown"),
    ("n.k.", "1 R1 0.000% 0.000% 6 of 6 unknown"),
    ("SYNDICATE", "1 R1 0.000% 0.000% 6 of 6 unknown"),
    ("Syndicate 2", "1 R1 12.500% 12.500% OVER LIMIT with 1 ewe 5 of 6 unknown"),
  )
  station = flocks.of(["R1,,ram,2020,{sire},,Rams,active", "E1,,ewe,2023,{sire},,Flat,active"])
  expect rams_shown(station) == [row]
}

test "a lamb isn't older than an ancestor, whatever years are missing between them" {
  rows: List<Text> = ["G,,ram,2024,,,,", "S,,ram,,G,,,", "L,,ewe,2015,S,,,", "M,,ewe,2024,S,,,"]
  expect problems_in(() => flocks.of(rows))
    == ["4: L was born in 2015, before its ancestor G in 2024"]
}

test "a parent that's just a control character is unknown" {
  station = flocks.of(["R2,,ram,,\u{3},,,", "H1,,ewe,,\u{3},,,"])
  expect station.animals.size == 2 and lamb_of(station, "R2", "H1") == "0.000%"
}

test "a control character hides neither a tag on two animals nor lost zeros" {
  expect problems_in(() => flocks.of(["R1,,ram,,,,,", "R1\u{3},,ram,,,,,"]))
    == ["3: the tag R1\u{3} also belongs to the animal on line 2"]
  expect problems_in(() => flocks.of(["0123,,ram,,,,,", "E2,,ewe,,123\u{3},,,"])) is [problem]
    and problem.starts_with("3: the sire 123\u{3} differs from 0123 only in its leading zeros")
}
