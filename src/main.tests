// Starting the program and ending it, on the fake machine in src/main.fakes.
import ./flocks { two_rams_rows }
import ./sheets { e1_drafted }

with main

test "--limit sets the limit" {
  run_as_written()
  Env.arguments = ["flock.csv", "--limit", "3.125"]
  Stdin.after(1s, "q")
  expect main() == 0 and Stdout.out.contains("3.125%")
}

test "a limit that isn't a percentage is refused" {
  Env.arguments = ["flock.csv", "--limit={each("101", "-1", "six", "1.5625")}"]
  expect main() == 2 and Stdout.out.is_empty()
}

test "it says so if there's no terminal" {
  Terminal.attached = false
  expect main() == 1 and Log.lines.any(line => line.contains("can't use the terminal"))
}

test "it says so if the file is missing" {
  Fs.files.clear()
  expect main() == 1 and Log.lines == [`flock: "flock.csv": no such file or folder`]
}

test "bad records are refused, with a line for each problem" {
  Fs.files["flock.csv"] = concat([flocks.header, "A,,ewe,,,,,\nA,,ewe,,,,,\nB,,ewe,,A,,,\n"])
  expect main() == 1 and Stdout.out.is_empty()
  expect Log.lines == [
    "flock: line 3: the tag A also belongs to the animal on line 2",
    "flock: line 4: the sire A is a ewe on line 2",
  ]
}

test "records with an unclosed quote are refused for that alone" {
  (added, problem) = each(
    ("\nX1,ewe", "flock: line 8: a row has a different number of cells than the header"),
    ("\nX1,ewe\n\"X2", "flock: line 9: a quote isn't closed"),
  )
  use_files(two_rams_rows + [added], e1_drafted)
  expect main() == 1 and Log.lines == [problem]
}

test "every lamb with several sires or dams in one cell is refused" {
  rows = """
    R1,,ram,2020,,,Rams,active
    R2,,ram,2020,,,Rams,active
    E1,,ewe,2023,R1;R2,,Flat,active
    E2,,ewe,2023,R1,"D1,D2",Flat,active
    E3,,ewe,2023,R1,,Flat,active
    E4,,ewe,2023,R1;R2,,Flat,active
    """
  Fs.files["flock.csv"] = concat([flocks.header, rows])
  run_as_written()
  Stdin.after(1s, "q")
  expect main() == 1 and Stdout.out.is_empty()
  expect Log.lines == [
    `flock: line 4: the sire "R1;R2" lists several tags: give one tag or leave it blank`,
    `flock: line 5: the dam "D1,D2" lists several tags: give one tag or leave it blank`,
    `flock: line 7: the sire "R1;R2" lists several tags: give one tag or leave it blank`,
  ]
}

test "every lamb whose parent has lost or gained leading zeros is refused" {
  rows = """
    0123,,ram,2020,,,Rams,active
    D1,77,ewe,2019,,,,sold
    E1,,ewe,2023,123,,Flat,active
    E2,,ewe,2023,,0077,Flat,active
    E3,,ewe,2023,1230,,Flat,active
    """
  Fs.files["flock.csv"] = concat([flocks.header, rows])
  run_as_written()
  Stdin.after(1s, "q")
  expect main() == 1 and Stdout.out.is_empty()
  advice = "only in its leading zeros: correct the tag or give that parent its own row"
  expect Log.lines == [
    "flock: line 4: the sire 123 differs from 0123 {advice}",
    "flock: line 5: the dam 0077 differs from 77 {advice}",
  ]
}

test "q quits, and the terminal is put back" {
  // If the q were lost, the program would rightly keep running.
  run_as_written()
  Stdin.after(2s, "q")
  expect main() == 0 and Terminal.mode is :normal
  expect Stdout.out.contains("Y77")
}

// Keys arrive together if they're typed during a long ranking, or over a slow link.
test "Esc and a key that comes with it both count" {
  run_as_written()
  Stdin.after(1s, "g\x1bq")
  Stdin.after(2s, "\x03")
  expect main() == 0
}

test "Ctrl-C isn't a success" {
  run_as_written()
  Stdin.after(1s, "\x03")
  expect main() == 130
}

test "the terminal is put back after SIGTERM" {
  run_as_written()  // If the signal were lost, the program would rightly keep running.
  Signals.after(1s, :term)
  _ = main()
  expect Terminal.mode is :normal and Signals.exit_signal == :term
}
