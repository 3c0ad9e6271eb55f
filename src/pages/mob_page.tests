import /src/flocks
import /src/screens { a_ram_in_each, down, escape, r2_in_flat, without_separators }

const open_flat = "{a_ram_in_each}m\r"
const open_top = "{a_ram_in_each}m{down}{down}\r"

fn after(keys: Str, station: Flock = flocks.three_mobs()) -> List<Text> {
  without_separators(screens.after(keys, station))
}

test "a mob lists its rams, and where each ewe that leaves goes, and why" {
  expect after(open_top) == [
    "Top: 1 ram",
    "R3",
    "Ewes that leave: 1",
    "Ewe Worst ram Figure Goes to",
    "E6 R3 25.000% Hill",
    "E6 goes to Hill",
  ]
}

test "each ewe is shown with her own worst ram" {
  expect after("{a_ram_in_each}{r2_in_flat}m\r{down}{down}") == [
    "Flat: 2 rams",
    "R1 R2",
    "Ewes that leave: 3",
    "Ewe Worst ram Figure Goes to",
    "E1 R1 25.000% Top",
    "E2 R1 25.000% Top",
    "E3 R2 25.000% Top",
    "E3 goes to Top",
  ]
}

test "Enter opens the selected ewe's pairing" {
  expect after("{open_flat}{down}\r")[..2]
    == ["R1 with E2", "Lamb's inbreeding: 25.000%, OVER LIMIT"]
}

test "a mob with no ram has no pairing to open" {
  expect after("m\r{each("", "\r")}") == ["Flat: NO RAM", "No ewe leaves."]
}

test "the list follows the limit and the rams, even when Esc goes back to it" {
  expect after("{open_top}l12.5\r")[4] == "E6 R3 25.000% Flat"
  expect after("{open_top}\rl25\r{escape}\r") == ["Top: 1 ram", "R3", "No ewe leaves."]
  expect after("{open_top}{r2_in_flat}{escape}{escape}")[4..]
    == ["E6 R3 25.000% HELD", "E6 is held, and runs with no ram"]
}

test "a ewe is still selected after the list has grown shorter" {
  keys = "{a_ram_in_each}{r2_in_flat}m\r{down}{down}{r2_in_flat}{escape}{escape}"
  expect after(keys).last() == "E2 goes to Top" and after("{keys}\r")[0] == "R1 with E2"
}

test "any number of long tags can be read whole on a narrow screen" {
  tags = List.filled_by(20, at => "982 {at.zero_pad(16)}")
  ewe = "900 0000000000000001"
  rows = tags.map(tag => "{tag},,ram,,,,,")
    + ["Other,,ram,,,,,", "{ewe},,ewe,,{tags[0]},,Flat,", "E,,ewe,,,,The Long Paddock,"]
  station = flocks.of(rows)
  keys = "g\r{"j{down}".repeat(19)}{down}jg{down}\r\x1b[Fjm\r"

  top = screens.frame_after(station, keys, (60, 24)).text()
  end = screens.frame_after(station, "{keys}\t\x1b[F", (60, 24)).text()
  expect tags.all(tag => top.contains(tag) or end.contains(tag)) and not top.contains(tags[19])
  expect top.contains("{ewe} {tags[0]} 25.000%") and top.contains("{ewe} goes to The Long Paddock")
}

test "a mob lists the animals to remove from its paddock" {
  station = flocks.of(["R,,ram,,,,,", "Z,,ram,,,,Flat,", "E,,ewe,,R,,Flat,", "A,,ram,,,,Flat,"])
  expect after("g\r\x1b[Fjm\r", station)[..5]
    == ["Flat: 1 ram", "R", "To remove from the paddock: 2", "Z A", "Ewes that leave: 1"]
}

test "any number of animals to remove can be read, and they leave room for the other lists" {
  tags = List.filled_by(36, at => "982 {at.zero_pad(16)}")
  rows = tags.map(tag => "{tag},,ram,,S,,Flat,") + ["E,,ewe,,S,,Flat,"]
  station = flocks.of(rows)
  keys = "g\r{"j{down}".repeat(20)}m\r"

  top = screens.frame_after(station, keys, (60, 24)).text()
  end = screens.frame_after(station, "{keys}\t\t\x1b[F", (60, 24)).text()
  expect tags[20..].all(tag => top.contains(tag) != end.contains(tag))
  expect top.contains("{tags[0]} 12.500% HELD") and top.contains("E is held")
}

test "a mob says that no ewe leaves only if none is removed either" {
  (row, last) =
    each(("X,,ram,,,,Flat,unavailable", "No ewe leaves."), ("X,,ewe,,,,Flat,unavailable", "X"))
  rows = after("g\rjm\r", flocks.of(["R,,ram,,,,,", "E,,ewe,,,,Flat,", row]))
  expect rows.last() == last
}
