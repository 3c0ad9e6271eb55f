import csv
import ./flock { Flock }
import ./flocks { corrected, two_mobs_rows }
import ./main { file_text, is_stale_after, last_screen, run_with, saved_after_joins, use_files }
import ./plans { Limit }
import ./screens { down }
import ./sheets { e1_drafted, two_joins }
import ./spelling

with main

const r3_in_flat = corrected(two_mobs_rows, [("R3", :paddock, "Flat"), ("E2", :sire, "R3")])

test "the sheet removes a free ram from the ewes' paddock" {
  use_files(corrected(r3_in_flat, [("R3", :status, each("active", "unavailable"))]), two_joins)
  expect saved_after_joins() == ["E1,draft,Flat,Hill", "R3,remove,Flat,"]
}

test "a ram who is removed is counted on the plan page, but in no column" {
  use_files(r3_in_flat, two_joins)
  _ = run_with("m")
  expect last_screen().contains("1 animal to remove")
  expect last_screen().contains("Flat 1 1 1.0 0 1 0 0.000%")
}

test "a ram who is removed is named in his own mob's list" {
  use_files(r3_in_flat, two_joins)
  (keys, is_named) = each(("m\r", true), ("m{down}\r", false))
  _ = run_with(keys)
  expect last_screen().contains(": 1 ram") and last_screen().contains("R3") == is_named
}

test "a free ram is removed even if the mob has no ram" {
  without_r1 = two_joins.replace("R1,join,Rams,Flat\n", "")
  use_files(r3_in_flat, without_r1)
  expect run_with("mwq") == 0 and file_text("plan.csv") == without_r1 + "R3,remove,Flat,\n"
}

test "a sold ram, a wether and a joined ram aren't removed" {
  (rows, join) = each(
    (corrected(r3_in_flat, [("R3", :status, "sold")]), ""),
    (corrected(r3_in_flat, [("R3", :sex, "wether")]), ""),
    (r3_in_flat, "R3,join,Flat,Flat\n"),
    (r3_in_flat, "R3,join,Flat,Hill\n"),
  )
  use_files(rows, two_joins + join)
  _ = run_with("mw")
  expect last_screen().contains("Saved the plan") and not last_screen().contains("to remove")
  expect file_text("plan.csv") is some(saved) and not saved.contains("remove")
}

test "a plan's removals are accepted, and worked out afresh" {
  use_files(two_mobs_rows, e1_drafted + "R3,remove,Flat,\nGone, Remove ,,Nowhere\n")
  expect saved_after_joins() == ["E1,draft,Flat,Hill"]
}

const e1_unavailable = corrected(two_mobs_rows, [("E1", :status, "unavailable")])

test "the sheet removes an unavailable ewe from a joined ram's paddock, whatever her sire" {
  use_files(corrected(e1_unavailable, [("E1", :sire, each("R1", ""))]), two_joins)
  expect saved_after_joins() == ["E1,remove,Flat,"]
}

test "a ewe who is removed counts in no column, and her mob's list names her" {
  use_files(e1_unavailable, two_joins)
  (keys, shown) = each(("m", "Flat 1 1 1.0 0 0 0 0.000%"), ("m\r", "from the paddock: 1 E1"))
  _ = run_with(keys)
  expect last_screen().contains(shown) and not last_screen().contains("No ewe leaves")
}

test "a ewe isn't removed if her mob has no ram, or if she's sold" {
  (status, joins) =
    each(("unavailable", two_joins.replace("R1,join,Rams,Flat\n", "")), ("sold", two_joins))
  use_files(corrected(two_mobs_rows, [("E1", :status, status)]), joins)
  expect run_with("mwq") == 0 and file_text("plan.csv") == joins
}

const strays = corrected(e1_unavailable, [("R3", :paddock, "Hill")])
  + ["R4,,ram,2021,,,flat,active", "R5,,ram,2021,,,,active", "N1,,ewe,2023,,,,active"]

const strays_removed = "E1,remove,Flat,\nR4,remove,flat,\nR3,remove,Hill,\n"

test "removals go by mob and then by the records' order, and leave out a blank paddock" {
  use_files(strays, two_joins)
  expect not is_stale_after("mw") and last_screen().contains("3 animals to remove")
  expect file_text("plan.csv") == two_joins + strays_removed
}

test "a sheet with removals opens with the same joins, and isn't out of date" {
  use_files(strays, two_joins + strays_removed)
  expect not is_stale_after("") and last_screen().contains("Rams placed: 2 of 5")
}

// Moves the animals as the yards would, from the file alone. Returns the key of the paddock that
// each is then in, which is blank if it has none, or was taken out.
fn paddocks_after(station: Flock, text: Str) -> List<Text> {
  var paddocks = station.animals.map(animal => spelling.key(animal.paddock))
  for cells in csv.rows(text, ',')[1..] {
    paddocks[flocks.id(station, cells[0])] = spelling.key(cells[3])
  }

  paddocks
}

test "once a sheet is followed, a mob's paddock has just the rams joined to it" (
  seed: u32,
  limit: Limit,
) {
  (station, mating) = plans.drawn_with_mixed_paddocks(seed)
  paddocks = paddocks_after(station, sheets.of(station, mating, limit.percent))
  for mob, group in mating.mobs.value {
    own = spelling.key(station.animals[group.ewes[0]].paddock)
    if own.is_empty() { continue }
    for id, animal in station.animals {
      if animal.sex is not :ram or animal.status is :sold | :culled | :dead { continue }
      expect (paddocks[id] == own) == (mating.places.get(id) == some(mob))
    }
  }
}

test "once a sheet is followed, a joined ram is with only active ewes who suit him" (
  seed: u32,
  limit: Limit,
) {
  (station, mating) = plans.drawn_with_mixed_paddocks(seed)
  paddocks = paddocks_after(station, sheets.of(station, mating, limit.percent))
  for ram, mob in mating.places {
    if paddocks[ram].is_empty() { continue }
    for id, animal in station.animals {
      if animal.sex is not :ewe or animal.status is :sold | :culled | :dead { continue }
      if paddocks[id] != paddocks[ram] { continue }
      expect animal.status is :active
      expect plans.suits(station, mating.places, mob, id, limit.percent)
    }
  }
}

test "a sheet ends with each animal that's to be removed, and no other" (seed: u32, limit: Limit) {
  (station, mating) = plans.drawn_with_mixed_paddocks(seed)
  var expected = List<Text>()
  for mob, group in mating.mobs.value {
    own = spelling.key(station.animals[group.ewes[0]].paddock)
    for id in station.listed {
      animal = station.animals[id]
      is_removed = match (animal.sex, animal.status) {
        (:ram, :active | :unavailable) => not mating.places.has(id)
        (:ewe, :unavailable) => mating.places.values().has(mob)
        else => false
      }

      if is_removed and not own.is_empty() and spelling.key(animal.paddock) == own {
        expected.push("{animal.tag},remove,{animal.paddock},")
      }
    }
  }

  rows = sheets.of(station, mating, limit.percent).lines().map(row => copy row)
  expect rows.last_items(expected.size) == expected
  expect rows.count(row => row.contains(",remove,")) == expected.size
}
