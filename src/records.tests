import ./flocks { header }
import ./refusals { problems_in }
import ./spellings { Change, respelled }

test "a row has an animal and its parents' tags" {
  animal = Animal {
    tag: "Y7",
    former_tags: ["B2", "982 0001"],
    sex: :ewe,
    born: 2024,
    paddock: "River Flat",
    status: :sold,
    line: 2,
  }

  expect read(header + " Y7 ,B2; 982 0001,F,2024,R1,E1,River Flat,Sold\n")
    == [Row { animal, sire: "R1", dam: "E1" }]
}

test "a spreadsheet's export is read, whatever its order and its other columns" {
  rows = read(
    "\u{feff}Status,Notes,Tag,Former Tags,Sex,Born,Sire,Dam,Paddock\r\n"
      + ",\"big, quiet\",R1,\"A1, A2\",ram,,,,\r\n,,,,,,,,\r\n"
  )
  animal = Animal { tag: "R1", former_tags: ["A1", "A2"], sex: :ram, status: :active, line: 2 }
  expect rows == [Row { animal, sire: none, dam: none }]
}

test "a word for unknown isn't taken for a tag" {
  word = each(
    "",
    " ",
    "?",
    "-",
    "0",
    "Unknown",
    "UNK",
    "none",
    "NA",
    "n/a",
    "NULL",
    "???",
    "--",
    "—",
    ".",
    "0000",
    "Not known",
    "not recorded",
    "nil",
  )
  animal = Animal { tag: "E1", sex: :ewe, status: :active, line: 2 }
  expect read(header + "E1,{word},ewe,{word},{word},{word},,\n")
    == [Row { animal, sire: none, dam: none }]
}

test "every bad row is reported with its line" {
  rows = ",,ewe,,,,,\nA,,goat,,,,,\nB,,ewe,24,,,,\nC,,ewe,,,,,\nD,,ewe,,,,,lost\n"
  expect problems_in(() => read(header + rows)) == [
    "2: the animal has no tag",
    `3: the sex "goat" isn't ewe, ram or wether`,
    `4: the birth year "24" isn't a year such as 2024`,
    `6: the status "lost" isn't active, unavailable, sold, culled or dead`,
  ]
}

test "a missing column is refused" {
  expect problems_in(() => read("tag,old_tags,sex,born,sire,dam,paddock,status\n"))
    == ["1: there's no column called former_tags"]
  expect problems_in(() => read("")).size == 8
}

test "broken CSV is refused" {
  expect problems_in(() => read(header + "A,,ewe,,,,,\n\"B,,ewe,,,,,\n"))
    == ["3: a quote isn't closed"]
}

test "each sex and status is read, in any case" {
  sexes = ["Ewe", "f", "FEMALE", "ram", "M", "male", "wether"]
  expect sexes.map(word => read(header + "A,,{word},,,,,\n")[0].animal.sex)
    == [:ewe, :ewe, :ewe, :ram, :ram, :ram, :wether]
  statuses = ["", "Active", "unavailable", "SOLD", "culled", "dead"]
  expect statuses.map(word => read(header + "A,,ram,,,,,{word}\n")[0].animal.status)
    == [:active, :active, :unavailable, :sold, :culled, :dead]
}

test "former tags are split at each of their separators" {
  expect read(header + "A,\"B;C,D|E\nF\r\nG\",ewe,,,,,\n")[0].animal.former_tags
    == ["B", "C", "D", "E", "F", "G"]
}

const marks: List<Char> = `!#$%&'()*+-./:<=>?@[\]^_~…–−“”¿×`.char_list()

// Puts a mark, or none, before each character and at the end.
fn punctuated(word: Str, choices: [u8?]) -> Text {
  var text = ""
  for at, char in "{word} ".char_list() {
    if choices[at] is some(choice) { text.push_char(marks[choice % marks.size]) }
    text.push_char(char)
  }

  text
}

test "a word for unknown is a gap with any marks, and a numbered one never is" (
  choices: [u8?; 14],
  changes: [Change; 8],
) {
  word = each(
    "",
    "0",
    "unknown",
    "unk",
    "not known",
    "not recorded",
    "none",
    "nil",
    "null",
    "na",
    "nk",
    "syndicate",
  )
  gap = "\"{respelled(punctuated(word, choices), changes)}\""
  animal = Animal { tag: "E1", sex: :ewe, status: :active, line: 2 }
  expect read(header + "E1,{punctuated(word, choices)},ewe,{gap},{gap},{gap},,\n")
    == [Row { animal, sire: none, dam: none }]

  tag = punctuated("{word}7", choices)
  expect read(header + "E1,,ewe,,{tag},,,\n") == [Row { animal, sire: tag.trim(), dam: none }]
}

test "other columns may share a heading" {
  rows = read("Date,Weight,Date,Weight,{header}1 May,31,1 June,38,E1,,ewe,,,,,\n")
  expect rows == read("{header}E1,,ewe,,,,,\n")
}

test "a missing column is reported on the line that has the headings" {
  expect problems_in(() => read("\n\ntag,former_tags,sex,born,sire,dam,paddock\n"))
    == ["3: there's no column called status"]
}

test "a row with too few or too many cells is refused" {
  row = each("A,,ewe,,,,\n", "A,B,C,ewe,,,,,\n", "A,,ewe,,,,,,\n")
  expect problems_in(() => read(header + row))
    == ["2: a row has a different number of cells than the header"]
}

const other_headings: List<Text> = ["Notes", "notes", "", "Sire 2", "Weight"]

type BlankLines = Int where 0 <= it <= 3

test "other columns change nothing, unless one of the eight is repeated" (
  others: [(u8, u8)],
  blank_lines: BlankLines,
) {
  (above, row) = ("\n".repeat(blank_lines), "E1,Y7,ewe,2024,S1,D1,Hill,sold")
  var headings = copy columns, cells = row.split(',').map(each => copy each)
  for (place, choice) in others {
    at = place % (headings.size + 1)
    headings.insert(at, other_headings[choice % other_headings.size])
    cells.insert(at, "other")
  }

  expect read("{above}{headings.join(",")}\n{cells.join(",")}") == read(above + header + row)

  repeated = columns[each(0..8)]
  expect problems_in(() => read("{above}{headings.join(",")},{repeated.upper_ascii()}\n"))
    == ["{blank_lines + 1}: there's more than one column called {repeated}"]
}
