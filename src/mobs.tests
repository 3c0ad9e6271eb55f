import ./flocks { corrected, two_rams_rows }
import ./main { file_text, is_stale_after, last_screen, run_with, use_files }
import ./sheets { e1_drafted }

with main

test "a mob's paddock is spelled as on the first row that has it, even a sold ewe's" {
  use_files(["X1,,ewe,2019,,,FLAT,sold"] + two_rams_rows, e1_drafted)
  match each(0..3) {
    0 => expect run_with("g") == 130 and last_screen().contains("Paddock Ewes FLAT 2 Hill 1 enter")
    1 => expect is_stale_after("")
    else => {
      expect run_with("mwq") == 0
      expect file_text("plan.csv") == e1_drafted.replace("Rams,Flat", "Rams,FLAT")
    }
  }
}

test "a paddock that's called No paddock isn't taken for a blank one" {
  rows = corrected(two_rams_rows, [("H1", :paddock, "")]) + [
    "R3,,ram,2021,,,,active",
    "U1,,ewe,2023,,,,unavailable",
    "N1,,ewe,2023,,,No paddock,active",
    "R4,,ram,2021,,,No paddock,active",
  ]
  use_files(rows, e1_drafted.replace("Hill", ""))
  expect run_with("mw") == 130
  expect last_screen().contains(
    "Average Flat 1 1 1.0 0 1 0 0.000% No paddock NO RAM 1 0 0 0 "
      + "No paddock 1 2 2.0 1 0 0 0.000% 1 animal to remove"
  )
  expect file_text("plan.csv") == """
    tag,action,from,to
    R1,join,Rams,Flat
    R2,join,Rams,
    E1,draft,Flat,
    R4,remove,No paddock,

    """
}
