import /src/flocks
import /src/screens { after, down, without_separators }

// L1 with her own sire R1, whose dam D1 is also her dam's dam.
const open_pairing = "g\r{down}{down}\r\r"

test "opening a pairing shows the shared ancestors, and what each adds" {
  expect without_separators(after(open_pairing)) == [
    "R1 with L1",
    "Lamb's inbreeding: 31.250%, OVER LIMIT",
    "Some parents or grandparents are unknown, so it could be higher.",
    "Shared ancestor Sex Born Adds Own inbreeding",
    "R1 ram 2021 25.000% 0.000%",
    "D1 ewe 2018 6.250% 0.000%",
    "Closest lines that meet at R1",
    "Ram R1",
    "Ewe L1 → sire R1",
  ]
}

test "the lines follow the selection, and Enter opens that ancestor" {
  expect after("{open_pairing}{down}").last_items(3)
    == ["Closest lines that meet at D1", "Ram R1 → dam D1", "Ewe L1 → dam E1 → dam D1"]
  expect after("{open_pairing}{down}\r")[0] == "D1"
}

test "it says so if there's no shared ancestor" {
  expect after("g\r\r\r\r") == [
    "R3 with L1",
    "Lamb's inbreeding: 0.000%, within the limit",
    "Some parents or grandparents are unknown, so it could be higher.",
    "They have no shared ancestor in the records.",
  ]
}

test "gaps are only mentioned if the ram or the ewe has one" {
  // The ram and the ewe are full siblings, and either can be swapped for one with a gap.
  (rams_dam, ewes_dam) = each(("D", "D"), ("", "D"), ("D", ""))
  station = flocks.of([
    "S,,ram,,A,B,,dead",
    "D,,ewe,,C,F,,dead",
    "R,,ram,,S,{rams_dam},,",
    "E,,ewe,,S,{ewes_dam},,",
  ])
  has_gap = rams_dam != ewes_dam
  expect after("g\r", station).any(row => row.contains("unknown")) == has_gap
  expect after("g\r\r\r", station).any(row => row.contains("could be higher")) == has_gap
}

// The ram and the ewe are each this many generations below Top, and have electronic tags.
fn distant_cousins(generations: Size) -> Flock {
  var rows = List<Text>()
  for side, sex in ["ram", "ewe"] {
    var sire: Text = "Top"
    for n in 1..=generations {
      tag = "982 12345678{side}{n.zero_pad(3)}"
      rows.push(
        if n == generations { "{tag},,{sex},,{sire},,," } else { "{tag},,ram,,{sire},,,dead" }
      )
      sire = tag
    }
  }

  flocks.of(rows)
}

test "long lines leave room for the shared ancestor" {
  expect after("g\r\r\r", distant_cousins(25)).has("Top ram ? 0.001% 0.000%")
}

type Generations = Int where 1 <= it <= 60
type ScreenWidth = Int where 60 <= it <= 120
type ScreenHeight = Int where 12 <= it <= 50

test "any pairing shows its figure and its ancestor, and its whole lines if there's room" (
  generations: Generations,
  width: ScreenWidth,
  height: ScreenHeight,
) {
  station = distant_cousins(generations)
  rows = screens.frame_after(station, "g\r\r\r", (width, height))
    .text()
    .lines()
    .map(row => copy row.trim())
  expect rows.any(row => row.starts_with("Lamb's inbreeding: "))
  expect rows.any(row => row.starts_with("Top ") and row.contains("%"))

  tall = screens.frame_after(station, "g\r\r\r", (width, 12 + 2 * generations)).text()
  expect tall.count("→") == 2 * generations
}
