import /src/flocks
import /src/screens { after, down, escape, selected_after }

fn open(tag: Str) -> Text { "t{tag}\r\r" }

// Returns the tags in the table of relatives.
fn relatives_after(keys: Str) -> List<Text> {
  rows = after(keys)
  headings = rows.find_where(row => row.starts_with("Tag ")) else panic("there's a table")
  rows[headings + 1..].map(row => copy row.cut(' ').0)
}

test "it shows an animal's details and its own inbreeding" {
  expect after(open("Y77"))[..2]
    == ["E1 (was Y77)", "ewe · born 2022 · River Flat · active · inbreeding 0.000%"]
  expect after(open("L1"))[1] == "ewe · born 2024 · Hill · active · inbreeding 12.500%"
  expect after(open("Top"))[1]
    == "ram · birth year unknown · only named as a parent · inbreeding 0.000%"
}

test "the tree has three generations, with gaps for the unknown" {
  station = flocks.station()
  rows = tree.draw(station, flocks.id(station, "L1")).map(row => row.map(run => run.text).join(""))
  expect rows == [
    "sire R1 ─┬ sire ? unknown",
    "         └ dam  D1 ─┬ sire ? unknown",
    "                    └ dam  ? unknown",
    "dam  E1 ─┬ sire S1 ─┬ sire Top",
    "         │          └ dam  ? unknown",
    "         └ dam  D1 ─┬ sire ? unknown",
    "                    └ dam  ? unknown",
  ]
}

test "s and d step to the parents, but not into a gap" {
  expect after(open("L1") + "s")[0] == "R1"
  expect after(open("L1") + "dss")[0] == "Top"
  expect after(open("R1") + "s")[0] == "R1"
}

test "offspring and siblings each have a list" {
  expect relatives_after(open("S1")) == ["E1", "E2", "E3", "W1"]
  expect relatives_after(open("E1") + "h") == ["R1", "E2", "E3"]
  expect relatives_after(open("E1") + "b") == ["W1"]
  expect relatives_after(open("E1") + "ho") == ["L1"]
  expect relatives_after(open("R3") + "h") == []
}

test "Enter steps to the selected relative, if there is one" {
  expect after(open("E1") + "h{down}\r")[0] == "E2"
  expect after(open("S1") + "{down}{down}h\r")[0] == "R2"
  expect after(open("R3") + "\r")[0] == "R3"
}

test "Esc goes back to each page as it was left" {
  expect after(open("E1") + "h{down}\r{escape}") == after(open("E1") + "h{down}")
  expect selected_after("te\r{down}\rs{escape}{escape}").starts_with("E2")
}

test "f starts a new search, which Esc clears and then leaves" {
  expect after(open("E1") + "f") == after("")
  expect after(open("E1") + "ftr\r{escape}") == after("")
  expect after(open("E1") + "ftr\r{escape}{escape}")[0] == "E1 (was Y77)"
}
