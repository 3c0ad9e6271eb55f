// When q asks first, in the whole program. src/old_sheets.tests has the question about the sheet.
import ./flocks { four_mobs_rows, three_mobs_rows }
import ./main { about_limit, about_places, file_text, last_screen, run_with, use_files }
import ./screens { escape, r1_in_flat, r2_in_flat, r2_in_hill }
import ./sheets { four_joins, four_mobs_sheet, h2_removed, three_mobs_sheet }

with main

test "q asks first if a ram has been placed, moved or freed" {
  use_files(three_mobs_rows, three_mobs_sheet)
  keys = each(r2_in_flat, r2_in_hill, "{r2_in_hill}mws", "{r2_in_flat}mw{r2_in_hill}")
  expect run_with("{keys}q{each("", "q", "\r")}") == 130
  expect last_screen().contains("Quit without saving?")
}

test "q doesn't ask if the places and the limit are those at the start" {
  use_files(three_mobs_rows, three_mobs_sheet)
  expect run_with("{each("", "l25\rl6.250\r", "ms", "{r1_in_flat}j", "{r2_in_flat}{r2_in_hill}")}q")
    == 0
}

test "y quits without saving" {
  use_files(three_mobs_rows, three_mobs_sheet)
  expect run_with("{r2_in_flat}qy") == 0 and file_text("plan.csv") == three_mobs_sheet
}

test "after q, I can go back and save" {
  use_files(three_mobs_rows, three_mobs_sheet)
  expect run_with("{r2_in_flat}jq{each("n", escape)}mwq") == 0
  expect file_text("plan.csv") == """
    tag,action,from,to
    R1,join,Rams,Flat
    R3,join,Rams,Top
    E1,draft,Flat,Top
    E2,draft,Flat,Top
    E6,hold,Top,

    """
}

test "q still asks after w if nothing was saved" {
  use_files(three_mobs_rows, none, plan_path: "nowhere/plan.csv")
  if each(true, false) { Env.arguments = ["flock.csv"] }
  expect run_with("{r1_in_flat}mwq") == 130 and last_screen().contains("Quit without saving?")
}

test "q asks first if only the limit has changed, and says so" {
  use_files(four_mobs_rows, four_joins)
  expect run_with("{each("l25\r", "l6.251\r", "mwl5\r", "l25\rmwl6.25\r")}q") == 130
  expect last_screen().contains("Quit without saving?") and last_screen().contains(about_limit)
}

test "q asks about the places if they've changed, whatever the limit" {
  use_files(three_mobs_rows, three_mobs_sheet)
  expect run_with("{r2_in_flat}{each("", "l25\r")}q") == 130
  expect last_screen().contains(about_places) and not last_screen().contains(about_limit)
}

test "q doesn't ask once the new limit is saved, or changed back" {
  use_files(four_mobs_rows, four_mobs_sheet)
  expect run_with("l25\rq{each("n", escape)}{each("mw", "l6.25\r", "mwl5\rl25\r")}q") == 0
}

test "y quits without saving the new limit's drafts" {
  use_files(four_mobs_rows, four_joins)
  expect run_with("l25\rqy") == 0 and file_text("plan.csv") == four_joins
}

test "a save that fails doesn't count for the limit" {
  use_files(four_mobs_rows, four_mobs_sheet)
  Fs.free_bytes = 0
  if each(true, false) {
    expect run_with("l25\rqnmwq") == 130 and last_screen().contains(about_limit)
  } else {
    expect run_with("l25\rmwl6.25\rq") == 0
  }
}

test "the starting limit is the one that --limit gives" {
  use_files(four_mobs_rows, four_joins + h2_removed)
  Env.arguments = ["flock.csv", "--plan", "plan.csv", "--limit", "25"]
  (keys, exit_code) = each(("q", 0), ("l6.25\rq", 130))
  expect run_with(keys) == exit_code
}

test "q doesn't ask about the limit if no ram is placed" {
  use_files(four_mobs_rows, "tag,action,from,to\n")
  if each(true, false) { Env.arguments = ["flock.csv"] }
  expect run_with("l25\rq") == 0
}

test "q asks if the last ram has been freed" {
  use_files(three_mobs_rows, "tag,action,from,to\nR1,join,Rams,Flat\n")
  expect run_with("{r1_in_flat}l25\rq") == 130 and last_screen().contains(about_places)
}
