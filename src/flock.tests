import ./chance
import ./flocks
import ./pedigrees

fn problems_in(rows: [Str]) -> List<Text> {
  _ = flocks.of(rows) catch e { return e.problems.map(each => "{each.line}: {each.message}") }
  []
}

fn lamb_of(station: Flock, ram: Str, ewe: Str) -> Text {
  chance.text(
    station.kinship.lamb_inbreeding(flocks.id(station, ram), [flocks.id(station, ewe)])[0]
  )
}

test "a parent is found by a replaced tag, in any case or spacing" {
  tag = each("S2", "s2", "S1", "982 0001", "9820001")
  station = flocks.of(["R,,ram,,S2,,,", "E,,ewe,,{tag},,,", "S2,S1;982 0001;s2,ram,,,,,"])
  expect flocks.tags(station, station.listed) == ["R", "E", "S2"]
  expect lamb_of(station, "R", "E") == "12.500%"
}

test "a parent with no row still relates its lambs" {
  station = flocks.of(["R,,ram,,Stud 9,,,", "E,,ewe,,stud9,,,"])
  expect station.animals[station.listed[2]]
    == Animal { tag: "Stud 9", sex: :ram, status: :unlisted, line: 2 }
  expect lamb_of(station, "R", "E") == "12.500%"
}

test "unknown parents relate nobody" {
  station = flocks.of(["R,,ram,,unknown,,,", "E,,ewe,,unknown,,,"])
  expect station.animals.size == 2 and lamb_of(station, "R", "E") == "0.000%"
}

test "a tag can't belong to two animals" {
  expect problems_in(["A,B,ewe,,,,,", "a,,ewe,,,,,", "B,,ewe,,,,,", "C,A,ewe,,,,,"]) == [
    "3: the tag a also belongs to the animal on line 2",
    "4: the tag B also belongs to the animal on line 2",
    "5: the tag A also belongs to the animal on line 2",
  ]
}

test "a sire is male and a dam is female" {
  expect problems_in(["R,,ram,,,,,", "E,,ewe,,,,,", "L,,ewe,,E,R,,", "M,,ewe,,X,X,,"]) == [
    "4: the sire E is a ewe on line 3",
    "4: the dam R is a ram on line 2",
    "5: the dam X is a ram on line 5",
  ]

  expect problems_in(["W,,wether,,,,,", "L,,ewe,,W,,,"]) == []
}

test "a lamb isn't older than its parent" {
  expect problems_in(["R,,ram,2021,,,,", "L,,ewe,2020,R,,,", "M,,ewe,2021,R,,,"])
    == ["3: L was born in 2020, before its sire R in 2021"]
}

test "no animal is its own ancestor" {
  expect problems_in(["A,Old,ram,,Old,,,"]) == ["2: A is its own ancestor: A, lamb of A"]
  expect problems_in(["A,,ram,,,B,,", "B,,ewe,,C,,,", "C,,ram,,A,,,"])
    == ["2: A is its own ancestor: A, lamb of B, lamb of C, lamb of A"]
}

test "any pedigree is read back, in any order and by either tag" (
  choices: [(u8, u8)],
  keys: [u8; 20],
) {
  family = pedigrees.drawn(choices, 20)
  order = family.ids().sorted_by(id => keys[id])
  station = flocks.of(
    order
      .map(id => {
        prefix = if keys[id] % 2 == 0 { "T" } else { "old" }
        sire = family.parents[id].sire.map(each => "{prefix}{each}") else ""
        dam = family.parents[id].dam.map(each => "{prefix}{each}") else ""
        "T{id},old{id},{if id % 2 == 0 { "ram" } else { "ewe" }},,{sire},{dam},,"
      })
      .map(row => row[..])
  )

  expect flocks.tags(station, station.listed) == order.map(id => "T{id}")
  for id, parents in family.parents {
    expect station.parents(flocks.id(station, "T{id}")) == Parents {
      sire: parents.sire.map(each => flocks.id(station, "T{each}")),
      dam: parents.dam.map(each => flocks.id(station, "T{each}")),
    }
  }
}

test "any links at all are either read or refused" (links: [(u8, u8)]) {
  var text: Text = flocks.header
  for number, (sire, dam) in links {
    text.add(
      "{number + 1},,{if number % 2 == 0 { "ram" } else { "ewe" }},,{sire % 8},{dam % 8},,\n"
    )
  }

  station = Flock.read(text) catch e {
    expect not e.problems.is_empty()
    return
  }

  expect station.listed.sorted() == station.kinship.pedigree.ids()
}

test "a word for unknown relates nobody, however it's spaced" {
  word = each("not  known", "NotRecorded", "N / A", "not\u{a0}known", "?\u{a0}?", "-\t-")
  station = flocks.of(["R,,ram,,{word},,,", "E,,ewe,,{word},,,"])
  expect station.animals.size == 2 and lamb_of(station, "R", "E") == "0.000%"
}

// Spreadsheets and web pages group an electronic tag's digits with spaces that don't break.
test "any kind of space in a tag is ignored" {
  tag = "982{each("\u{a0}", "\u{202f}", "\t")}0001"
  station = flocks.of(["S,982 0001,ram,,,,,", "R,,ram,,S,,,", "E,,ewe,,{tag},,,"])
  expect station.animals.size == 3 and lamb_of(station, "R", "E") == "12.500%"
  expect problems_in(["9820001,,ewe,,,,,", "{tag},,ewe,,,,,"]).size == 1
}
