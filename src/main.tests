// Starting the program and ending it.
import ./flocks { corrected, four_mobs_rows, three_mobs_rows, two_mobs_rows }
import ./screens { a_ram_in_each, down, escape, r1_in_flat, r2_in_flat, r2_in_hill }
import ./sheets {
  e1_drafted, four_joins, four_mobs_drafts, four_mobs_sheet, h2_removed, three_mobs_sheet,
  two_joins,
}

with main

test "q quits, and the terminal is put back" {
  // If the q were lost, the program would rightly keep running.
  run_as_written()
  Stdin.after(2s, "q")
  expect main() == 0 and Terminal.mode is :normal
  expect Stdout.out.contains("Y77")
}

test "Ctrl-C isn't a success" {
  run_as_written()
  Stdin.after(1s, "\x03")
  expect main() == 130
}

test "the terminal is put back after SIGTERM" {
  run_as_written()  // If the signal were lost, the program would rightly keep running.
  Signals.after(1s, :term)
  _ = main()
  expect Terminal.mode is :normal and Signals.exit_signal == :term
}

test "it says so if there's no terminal" {
  Terminal.attached = false
  expect main() == 1 and Log.lines.any(line => line.contains("can't use the terminal"))
}

test "it says so if the file is missing" {
  Fs.files.clear()
  expect main() == 1 and Log.lines == [`flock: "flock.csv": no such file or folder`]
}

test "bad records are refused, with a line for each problem" {
  Fs.files["flock.csv"] = concat([flocks.header, "A,,ewe,,,,,\nA,,ewe,,,,,\nB,,ewe,,A,,,\n"])
  expect main() == 1 and Stdout.out.is_empty()
  expect Log.lines == [
    "flock: line 3: the tag A also belongs to the animal on line 2",
    "flock: line 4: the sire A is a ewe on line 2",
  ]
}

test "--limit sets the limit" {
  run_as_written()
  Env.arguments = ["flock.csv", "--limit", "3.125"]
  Stdin.after(1s, "q")
  expect main() == 0 and Stdout.out.contains("3.125%")
}

test "a limit that isn't a percentage is refused" {
  Env.arguments = ["flock.csv", "--limit={each("101", "-1", "six", "1.5625")}"]
  expect main() == 2 and Stdout.out.is_empty()
}

// Keys arrive together if they're typed during a long ranking, or over a slow link.
test "Esc and a key that comes with it both count" {
  run_as_written()
  Stdin.after(1s, "g\x1bq")
  Stdin.after(2s, "\x03")
  expect main() == 0
}

test "every lamb with several sires or dams in one cell is refused" {
  rows = """
    R1,,ram,2020,,,Rams,active
    R2,,ram,2020,,,Rams,active
    E1,,ewe,2023,R1;R2,,Flat,active
    E2,,ewe,2023,R1,"D1,D2",Flat,active
    E3,,ewe,2023,R1,,Flat,active
    E4,,ewe,2023,R1;R2,,Flat,active
    """
  Fs.files["flock.csv"] = concat([flocks.header, rows])
  run_as_written()
  Stdin.after(1s, "q")
  expect main() == 1 and Stdout.out.is_empty()
  expect Log.lines == [
    `flock: line 4: the sire "R1;R2" lists several tags: give one tag or leave it blank`,
    `flock: line 5: the dam "D1,D2" lists several tags: give one tag or leave it blank`,
    `flock: line 7: the sire "R1;R2" lists several tags: give one tag or leave it blank`,
  ]
}

test "every lamb whose parent has lost or gained leading zeros is refused" {
  rows = """
    0123,,ram,2020,,,Rams,active
    D1,77,ewe,2019,,,,sold
    E1,,ewe,2023,123,,Flat,active
    E2,,ewe,2023,,0077,Flat,active
    E3,,ewe,2023,1230,,Flat,active
    """
  Fs.files["flock.csv"] = concat([flocks.header, rows])
  run_as_written()
  Stdin.after(1s, "q")
  expect main() == 1 and Stdout.out.is_empty()
  advice = "only in its leading zeros: correct the tag or give that parent its own row"
  expect Log.lines == [
    "flock: line 4: the sire 123 differs from 0123 {advice}",
    "flock: line 5: the dam 0077 differs from 77 {advice}",
  ]
}

// Saves the plan, and returns the rows after the two joins.
fn saved_after_joins() -> List<Text> {
  expect run_with("mwq") == 0
  saved = file_text("plan.csv") else panic("nothing was saved")
  rest = saved.strip_prefix(two_joins) else panic("it saved {saved}")
  rest.lines().map(row => copy row)
}

const r3_in_flat = corrected(two_mobs_rows, [("R3", :paddock, "Flat"), ("E2", :sire, "R3")])

test "the sheet removes a free ram from the ewes' paddock" {
  use_files(corrected(r3_in_flat, [("R3", :status, each("active", "unavailable"))]), two_joins)
  expect saved_after_joins() == ["E1,draft,Flat,Hill", "R3,remove,Flat,"]
}

test "a ram who is removed is counted on the plan page, but in no column" {
  use_files(r3_in_flat, two_joins)
  _ = run_with("m")
  expect last_screen().contains("1 animal to remove")
  expect last_screen().contains("Flat 1 1 1.0 0 1 0 0.000%")
}

test "a ram who is removed is named in his own mob's list" {
  use_files(r3_in_flat, two_joins)
  (keys, is_named) = each(("m\r", true), ("m{down}\r", false))
  _ = run_with(keys)
  expect last_screen().contains(": 1 ram") and last_screen().contains("R3") == is_named
}

test "a free ram is removed even if the mob has no ram" {
  without_r1 = two_joins.replace("R1,join,Rams,Flat\n", "")
  use_files(r3_in_flat, without_r1)
  expect run_with("mwq") == 0 and file_text("plan.csv") == without_r1 + "R3,remove,Flat,\n"
}

test "a sold ram, a wether and a joined ram aren't removed" {
  (rows, join) = each(
    (corrected(r3_in_flat, [("R3", :status, "sold")]), ""),
    (corrected(r3_in_flat, [("R3", :sex, "wether")]), ""),
    (r3_in_flat, "R3,join,Flat,Flat\n"),
    (r3_in_flat, "R3,join,Flat,Hill\n"),
  )
  use_files(rows, two_joins + join)
  _ = run_with("mw")
  expect last_screen().contains("Saved the plan") and not last_screen().contains("to remove")
  expect file_text("plan.csv") is some(saved) and not saved.contains("remove")
}

test "a plan's removals are accepted, and worked out afresh" {
  use_files(two_mobs_rows, e1_drafted + "R3,remove,Flat,\nGone, Remove ,,Nowhere\n")
  expect saved_after_joins() == ["E1,draft,Flat,Hill"]
}

const e1_unavailable = corrected(two_mobs_rows, [("E1", :status, "unavailable")])

test "the sheet removes an unavailable ewe from a joined ram's paddock, whatever her sire" {
  use_files(corrected(e1_unavailable, [("E1", :sire, each("R1", ""))]), two_joins)
  expect saved_after_joins() == ["E1,remove,Flat,"]
}

test "a ewe who is removed counts in no column, and her mob's list names her" {
  use_files(e1_unavailable, two_joins)
  (keys, shown) = each(("m", "Flat 1 1 1.0 0 0 0 0.000%"), ("m\r", "from the paddock: 1 E1"))
  _ = run_with(keys)
  expect last_screen().contains(shown) and not last_screen().contains("No ewe leaves")
}

test "a ewe isn't removed if her mob has no ram, or if she's sold" {
  (status, joins) =
    each(("unavailable", two_joins.replace("R1,join,Rams,Flat\n", "")), ("sold", two_joins))
  use_files(corrected(two_mobs_rows, [("E1", :status, status)]), joins)
  expect run_with("mwq") == 0 and file_text("plan.csv") == joins
}

const strays = corrected(e1_unavailable, [("R3", :paddock, "Hill")])
  + ["R4,,ram,2021,,,flat,active", "R5,,ram,2021,,,,active", "N1,,ewe,2023,,,,active"]

const strays_removed = "E1,remove,Flat,\nR4,remove,flat,\nR3,remove,Hill,\n"

test "removals go by mob and then by the records' order, and leave out a blank paddock" {
  use_files(strays, two_joins)
  expect not is_stale_after("mw") and last_screen().contains("3 animals to remove")
  expect file_text("plan.csv") == two_joins + strays_removed
}

test "a sheet with removals opens with the same joins, and isn't out of date" {
  use_files(strays, two_joins + strays_removed)
  expect not is_stale_after("") and last_screen().contains("Rams placed: 2 of 5")
}

// R1 is E1's sire, however the records write that.
fn expect_r1_kept_from_e1() {
  if each(true, false) {
    expect saved_after_joins() == ["E1,draft,Flat,Hill"]
  } else {
    _ = run_with("g\r")
    expect last_screen().contains("R1 12.500% 25.000% OVER LIMIT")
  }
}

fn use_two_former_tags() {
  line_break = each("\n", "\r\n", "\r", "\u{b}", "\u{c}", "\u{85}", "\u{2028}", "\u{2029}")
  rows =
    corrected(two_mobs_rows, [("R1", :former_tags, "\"Y77{line_break}B12\""), ("E1", :sire, "Y77")])
  use_files(rows, two_joins)
}

test "a ram is kept from his daughter, whatever line break is between his former tags" {
  use_two_former_tags()
  expect_r1_kept_from_e1()
}

test "each former tag finds its ram, whatever line break is between them" {
  use_two_former_tags()
  _ = run_with("t{each("Y77", "B12")}\r\r")
  expect last_screen().contains("R1 (was Y77, B12)")
}

test "a ram is kept from his daughter, whatever control character follows her sire's tag" {
  control = each("\u{0}", "\u{2}", "\u{3}", "\u{1d}", "\u{7f}", "\u{9d}")
  use_files(corrected(two_mobs_rows, [("E1", :sire, "R1{control}")]), two_joins)
  expect_r1_kept_from_e1()
}

test "a control character doesn't split a mob" {
  use_files(corrected(two_mobs_rows, [("E2", :paddock, "Flat\u{3}")]), two_joins)
  _ = run_with("g")
  expect last_screen().contains("Paddock Ewes Flat 2 Hill 1 enter")
}

test "a control character in a join is ignored" {
  use_files(two_mobs_rows, two_joins.replace("R1", "R1\u{3}"))
  expect saved_after_joins() == ["E1,draft,Flat,Hill"]
}
