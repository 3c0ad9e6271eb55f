import ./flocks { corrected, two_rams_rows }
import ./main { file_text, is_stale_after, last_screen, run_with, use_files }
import ./sheets { e1_drafted }
import ./spellings { Change, respelled }

with main

test "each active ewe is in her paddock's group" {
  station = flocks.of([
    "Y120,,ewe,2024,Stud,,River Flat,",
    "Y121,,ewe,2023,,,river flat,",
    "B7,Y12,ewe,2019,,,Hill,",
    "R1,,ram,2024,,,Ram Paddock,",
    "Y9,,ewe,,,,,",
    "Y8,,ewe,2024,,,Hill,sold",
  ])
  expect of(station).map(mob => "{mob.name()}: {flocks.tags(station, mob.ewes).join(" ")}")
    == ["Hill: B7", "River Flat: Y120 Y121", "No paddock: Y9"]
}

test "however a paddock is written, it's one group" (changes: [Change; 10]) {
  herd = flocks.of([
    "A,,ewe,,,,Côte-B 1 2,",
    "B,,ewe,,,,Côte-B 12,",
    "C,,ewe,,,,\"{respelled("Côte-B 1 2", changes)}\",",
  ])
  expect of(herd).map(mob => flocks.tags(herd, mob.ewes)) == [["A", "C"], ["B"]]
}

test "a mob's paddock is spelled as on the first row that has it, even a sold ewe's" {
  use_files(["X1,,ewe,2019,,,FLAT,sold"] + two_rams_rows, e1_drafted)
  match each(0..3) {
    0 => expect run_with("g") == 130 and last_screen().contains("Paddock Ewes FLAT 2 Hill 1 enter")
    1 => expect is_stale_after("")
    else => {
      expect run_with("mwq") == 0
      expect file_text("plan.csv") == e1_drafted.replace("Rams,Flat", "Rams,FLAT")
    }
  }
}

test "a paddock that's called No paddock isn't taken for a blank one" {
  rows = corrected(two_rams_rows, [("H1", :paddock, "")]) + [
    "R3,,ram,2021,,,,active",
    "U1,,ewe,2023,,,,unavailable",
    "N1,,ewe,2023,,,No paddock,active",
    "R4,,ram,2021,,,No paddock,active",
  ]
  use_files(rows, e1_drafted.replace("Hill", ""))
  expect run_with("mw") == 130
  expect last_screen().contains(
    "Average Flat 1 1 1.0 0 1 0 0.000% No paddock NO RAM 1 0 0 0 "
      + "No paddock 1 2 2.0 1 0 0 0.000% 1 animal to remove"
  )
  expect file_text("plan.csv") == """
    tag,action,from,to
    R1,join,Rams,Flat
    R2,join,Rams,
    E1,draft,Flat,
    R4,remove,No paddock,

    """
}
