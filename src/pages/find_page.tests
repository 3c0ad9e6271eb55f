import sim
import unicode
import /src/flocks
import /src/screens { after, down, escape, selected_after }

const headings = "Tag Was Sex Born Paddock Status Sire Dam"

test "it starts with every animal, and shows unknown parents as gaps" {
  expect after("")[..4] == [
    "Tag: any Year: any Paddock: any",
    "11 of 11 animals. Parents with no row, listed last: 1",
    headings,
    "S1 Old1 ram 2018 dead Top ?",
  ]
  expect after("").last() == "Top ram ? unlisted ? ?"
}

test "a replaced tag finds the animal as it's typed" {
  expect after("ty77")[2..] == [headings, "E1 Y77 ewe 2022 River Flat active S1 D1"]
}

test "a year and a paddock narrow the list together" {
  expect after("y2022\rpriver\r")[3..]
    == ["E1 Y77 ewe 2022 River Flat active S1 D1", "E2 ewe 2022 River Flat active S1 ?"]
}

test "Enter, Esc and Down go back to the list" {
  expect selected_after("te{each("\r", escape, down)}{down}").starts_with("E2")
}

test "Esc in the list clears the search" { expect after("te\r{escape}") == after("") }

test "a shortcut's letter can be typed in a search" {
  expect after("tqty")[0] == "Tag: qty Year: any Paddock: any"
}

test "a file may have no animals" { expect after(down, flocks.of([]))[1] == "0 of 0 animals" }

test "long tags are shown whole, at the cost of other columns" {
  station = flocks.of(["982 123456789012,982 123456789011,ewe,2022,982 123456789013,,Hill,"])
  expect after("", station)[2..4] == [
    "Tag Sex Born Paddock Status Sire",
    "982 123456789012 ewe 2022 Hill active 982 123456789013",
  ]
}

test "long former tags don't cut the current ones short" {
  former = ["982 123456789011", "982 123456789012", "982 123456789013", "982 123456789014"]
  station = flocks.of(["Y21-017,{former.join(";")},ewe,2022,R22-008,K24-007,Hill,"])
  expect after("", station)[3] == "Y21-017 ewe 2022 Hill active R22-008 K24-007"
  expect after("\r", station).join(" ").contains(former.join(", "))
}

type Digits = Int where 0 <= it <= 18
type FormerTags = List<Digits> where it.size <= 5
type ScreenWidth = Int where 60 <= it <= 120

test "a list shows a tag whole or not at all, and the animal's page has them all" (
  digits: [Digits; 3],
  former_digits: FormerTags,
  width: ScreenWidth,
) {
  digit = each("7", "７")  // The second takes two cells.
  former = former_digits.map(count => "F{digit.repeat(count / unicode.display_width(digit))}")
  [tag, sire, dam] = List.filled_by(3, at => {
    "{at + 1}{digit.repeat(digits[at] / unicode.display_width(digit))}"
  }) else panic("there are three")

  // There are enough rows for a scroll bar, which takes a cell too.
  rows = ["{tag},{former.join(";")},wether,2022,{sire},{dam},Hill,unavailable"]
    + List.filled_by(30, at => "E{at},,ewe,,,,,")
  station = flocks.of(rows)
  list = screens.frame_after(station, "", (width, 24)).text().lines()[4..23].join("\n")
  expect list.contains(tag) and not list.contains("…")

  // The heading may wrap partway through a tag.
  page = screens.frame_after(station, "\r", (width, 24)).text().words().list().join("")
  expect ([tag, sire, dam] + former).all(each => page.contains(each))
}

fn bytes_for_new_search(flock_size: Size) -> Int {
  rows = List.filled_by(flock_size, at => "E{at},,ewe,,,,,")
  station = flocks.of(rows)
  sim.bytes_allocated(() => { _ = FindPage(station) })
}

// test/large.stet measures the built program too.
test "a new search takes no more memory for a larger flock" {
  expect bytes_for_new_search(2_000) == bytes_for_new_search(1)
}
