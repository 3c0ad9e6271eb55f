// Opening a plan and saving it, in the whole program.
import ./flocks { four_mobs_rows, three_mobs_rows, two_rams_rows }
import ./main { about_limit, asks_after, file_text, last_screen, run_with, stale_notice, use_files }
import ./screens { a_ram_in_each, r1_in_flat, r2_in_flat }
import ./sheets { e1_drafted, four_joins, four_mobs_drafts, four_mobs_sheet, three_mobs_sheet }

with main

test "a saved plan opens with the same rams, and is drafted at the new limit" {
  use_files(three_mobs_rows, three_mobs_sheet)
  expect run_with("l12.5\rmw") == 130
  expect last_screen().contains("Flat 1 3 3.0 2 2 0 4.167%")
  expect last_screen().contains("Saved the plan in plan.csv")
  expect file_text("plan.csv") == three_mobs_sheet.replace("E6,draft,Top,Hill", "E6,draft,Top,Flat")
}

test "a plan that was saved with a ewe going alone opens with her among the others" {
  use_files(
    four_mobs_rows,
    four_joins + four_mobs_drafts.replace("F6,draft,Flat,Hill", "F6,draft,Flat,Top"),
  )
  expect run_with("m\r") == 130 and last_screen().contains("F6 R1 25.000% Hill")
}

test "a bad plan is refused, with a line for each problem" {
  use_files(three_mobs_rows, """
    tag,action,from,to
    R1,join,Rams,Flat
    Y9,join,Rams,Hill
    R4,join,,Hill
    E1,join,Flat,Hill
    R9,join,Rams,Hill
    R2,join,Rams,Rams
    R3,mate,Rams,Top
    """)
  expect main.run() == 1 and Stdout.out.is_empty()
  expect Log.lines == [
    "flock: plan line 3: R1 is joined more than once",
    "flock: plan line 4: R4 isn't an active ram",
    "flock: plan line 5: E1 isn't an active ram",
    `flock: plan line 6: no animal has the tag "R9"`,
    "flock: plan line 7: R2 is joined to no mob: there are no active ewes in Rams",
    `flock: plan line 8: the action "mate" isn't join, draft, hold or remove`,
  ]
}

test "a plan with an unclosed quote is refused for the rows before it too" {
  use_files(two_rams_rows, e1_drafted + "\nX1,ewe\n\"X2")
  expect main.run() == 1
  expect Log.lines == [
    "flock: plan line 6: a row has a different number of cells than the header",
    "flock: plan line 7: a quote isn't closed",
  ]
}

test "a plan that can't be read isn't taken for an empty one" {
  use_files(three_mobs_rows, three_mobs_sheet)
  Fs.denied = ["plan.csv"]
  expect main.run() == 1 and Log.lines.size == 1 and Log.lines[0].contains("can't read the plan")
}

test "the records are refused as a plan" {
  use_files(three_mobs_rows, none, plan_path: "flock.csv")
  expect main.run() == 1
    and Log.lines == ["flock: plan line 1: the header isn't tag,action,from,to"]
  expect file_text("flock.csv") == flocks.text_of(three_mobs_rows)
}

test "w saves a new plan, leaves the records alone, and q then quits without asking" {
  use_files(three_mobs_rows, none)
  expect run_with("{a_ram_in_each}mwq") == 0
  expect file_text("plan.csv") == three_mobs_sheet
    and file_text("flock.csv") == flocks.text_of(three_mobs_rows)
}

test "the plan page and the saved plan count a lone ewe where she now goes" {
  use_files(four_mobs_rows, four_joins)
  expect run_with("mw") == 130
  expect last_screen().contains("Hill 1 5 5.0 4 0 0 1.250%")
  expect last_screen().contains("River 1 4 4.0 2 0 0 0.000%")
  expect last_screen().contains("Top 1 3 3.0 0 0 0 0.000%")
  expect file_text("plan.csv") == four_mobs_sheet
}

test "nothing is saved without w on the plan page" {
  use_files(three_mobs_rows, none)
  expect run_with("w{r1_in_flat}wm\rw") == 130 and Fs.files.keys() == ["flock.csv"]
}

test "the page stops saying that the plan is saved once it has changed" {
  use_files(three_mobs_rows, three_mobs_sheet)
  expect run_with("mw{each("l5\r", "{r2_in_flat}m")}") == 130
  expect last_screen().contains("Mating plan") and not last_screen().contains("Saved")
}

test "the page says that the plan is saved only at the limit that it was saved at" {
  use_files(two_rams_rows, e1_drafted)
  (keys, is_saved) = each(("mw", true), ("mwl12.5\r", false), ("mwl12.5\rqnl6.25\r", true))
  expect asks_after(keys) != is_saved and last_screen().contains(about_limit) != is_saved
  expect last_screen().contains("Saved the plan") == is_saved
  expect not last_screen().contains(stale_notice)
}

test "a save to a folder that isn't there says why, and keeps the plan" {
  use_files(three_mobs_rows, none, plan_path: "nowhere/plan.csv")
  expect run_with("{r1_in_flat}mw") == 130
  expect last_screen()
    .contains("Couldn't save the plan: \"nowhere/plan.csv\": no such file or folder")
  expect last_screen().contains("Flat 1 1 1.0 0 0 2 0.000%")
}

test "a save to a full disk leaves the old file whole" {
  use_files(three_mobs_rows, three_mobs_sheet)
  Fs.free_bytes = each(0, 30)
  expect run_with("{r2_in_flat}mw") == 130 and last_screen().contains("Couldn't save the plan")
  expect file_text("plan.csv") == three_mobs_sheet
}
