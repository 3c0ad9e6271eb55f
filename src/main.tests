// Starting the program and ending it.
import ./flocks { corrected, four_mobs_rows, three_mobs_rows, two_mobs_rows }
import ./screens { a_ram_in_each, down, escape, r1_in_flat, r2_in_flat, r2_in_hill }
import ./sheets {
  e1_drafted, four_joins, four_mobs_drafts, four_mobs_sheet, h2_removed, three_mobs_sheet,
  two_joins,
}

with main

test "q quits, and the terminal is put back" {
  // If the q were lost, the program would rightly keep running.
  run_as_written()
  Stdin.after(2s, "q")
  expect main() == 0 and Terminal.mode is :normal
  expect Stdout.out.contains("Y77")
}

test "Ctrl-C isn't a success" {
  run_as_written()
  Stdin.after(1s, "\x03")
  expect main() == 130
}

test "the terminal is put back after SIGTERM" {
  run_as_written()  // If the signal were lost, the program would rightly keep running.
  Signals.after(1s, :term)
  _ = main()
  expect Terminal.mode is :normal and Signals.exit_signal == :term
}

test "it says so if there's no terminal" {
  Terminal.attached = false
  expect main() == 1 and Log.lines.any(line => line.contains("can't use the terminal"))
}

test "it says so if the file is missing" {
  Fs.files.clear()
  expect main() == 1 and Log.lines == [`flock: "flock.csv": no such file or folder`]
}

test "bad records are refused, with a line for each problem" {
  Fs.files["flock.csv"] = concat([flocks.header, "A,,ewe,,,,,\nA,,ewe,,,,,\nB,,ewe,,A,,,\n"])
  expect main() == 1 and Stdout.out.is_empty()
  expect Log.lines == [
    "flock: line 3: the tag A also belongs to the animal on line 2",
    "flock: line 4: the sire A is a ewe on line 2",
  ]
}

test "--limit sets the limit" {
  run_as_written()
  Env.arguments = ["flock.csv", "--limit", "3.125"]
  Stdin.after(1s, "q")
  expect main() == 0 and Stdout.out.contains("3.125%")
}

test "a limit that isn't a percentage is refused" {
  Env.arguments = ["flock.csv", "--limit={each("101", "-1", "six", "1.5625")}"]
  expect main() == 2 and Stdout.out.is_empty()
}

// Keys arrive together if they're typed during a long ranking, or over a slow link.
test "Esc and a key that comes with it both count" {
  run_as_written()
  Stdin.after(1s, "g\x1bq")
  Stdin.after(2s, "\x03")
  expect main() == 0
}

test "every lamb with several sires or dams in one cell is refused" {
  rows = """
    R1,,ram,2020,,,Rams,active
    R2,,ram,2020,,,Rams,active
    E1,,ewe,2023,R1;R2,,Flat,active
    E2,,ewe,2023,R1,"D1,D2",Flat,active
    E3,,ewe,2023,R1,,Flat,active
    E4,,ewe,2023,R1;R2,,Flat,active
    """
  Fs.files["flock.csv"] = concat([flocks.header, rows])
  run_as_written()
  Stdin.after(1s, "q")
  expect main() == 1 and Stdout.out.is_empty()
  expect Log.lines == [
    `flock: line 4: the sire "R1;R2" lists several tags: give one tag or leave it blank`,
    `flock: line 5: the dam "D1,D2" lists several tags: give one tag or leave it blank`,
    `flock: line 7: the sire "R1;R2" lists several tags: give one tag or leave it blank`,
  ]
}

test "every lamb whose parent has lost or gained leading zeros is refused" {
  rows = """
    0123,,ram,2020,,,Rams,active
    D1,77,ewe,2019,,,,sold
    E1,,ewe,2023,123,,Flat,active
    E2,,ewe,2023,,0077,Flat,active
    E3,,ewe,2023,1230,,Flat,active
    """
  Fs.files["flock.csv"] = concat([flocks.header, rows])
  run_as_written()
  Stdin.after(1s, "q")
  expect main() == 1 and Stdout.out.is_empty()
  advice = "only in its leading zeros: correct the tag or give that parent its own row"
  expect Log.lines == [
    "flock: line 4: the sire 123 differs from 0123 {advice}",
    "flock: line 5: the dam 0077 differs from 77 {advice}",
  ]
}

// R1 is E1's sire, however the records write that.
fn expect_r1_kept_from_e1() {
  if each(true, false) {
    expect saved_after_joins() == ["E1,draft,Flat,Hill"]
  } else {
    _ = run_with("g\r")
    expect last_screen().contains("R1 12.500% 25.000% OVER LIMIT")
  }
}

fn use_two_former_tags() {
  line_break = each("\n", "\r\n", "\r", "\u{b}", "\u{c}", "\u{85}", "\u{2028}", "\u{2029}")
  rows =
    corrected(two_mobs_rows, [("R1", :former_tags, "\"Y77{line_break}B12\""), ("E1", :sire, "Y77")])
  use_files(rows, two_joins)
}

test "a ram is kept from his daughter, whatever line break is between his former tags" {
  use_two_former_tags()
  expect_r1_kept_from_e1()
}

test "each former tag finds its ram, whatever line break is between them" {
  use_two_former_tags()
  _ = run_with("t{each("Y77", "B12")}\r\r")
  expect last_screen().contains("R1 (was Y77, B12)")
}

test "a ram is kept from his daughter, whatever control character follows her sire's tag" {
  control = each("\u{0}", "\u{2}", "\u{3}", "\u{1d}", "\u{7f}", "\u{9d}")
  use_files(corrected(two_mobs_rows, [("E1", :sire, "R1{control}")]), two_joins)
  expect_r1_kept_from_e1()
}

test "a control character doesn't split a mob" {
  use_files(corrected(two_mobs_rows, [("E2", :paddock, "Flat\u{3}")]), two_joins)
  _ = run_with("g")
  expect last_screen().contains("Paddock Ewes Flat 2 Hill 1 enter")
}

test "a control character in a join is ignored" {
  use_files(two_mobs_rows, two_joins.replace("R1", "R1\u{3}"))
  expect saved_after_joins() == ["E1,draft,Flat,Hill"]
}
