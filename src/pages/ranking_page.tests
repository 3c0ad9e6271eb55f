import /src/flocks
import /src/screens { after, down }

test "the groups are the paddocks with active ewes" {
  expect after("g") == ["Choose a group of ewes", "Paddock Ewes", "Hill 1", "River Flat 3"]
}

test "choosing a group ranks the rams, and flags one whose average is good" {
  expect after("g{down}\r") == [
    "Rams for River Flat (3 ewes)",
    "Ranked by their lambs' average inbreeding. Flagged: 1 of 3",
    "Ewes with an unknown parent or grandparent: 3",
    "# Ram Average Worst Flag Gaps",
    "1 R3 0.000% 0.000% 6 of 6 unknown",
    "2 R1 4.167% 12.500% OVER LIMIT with 1 ewe 5 of 6 unknown",
    "3 R2 6.250% 6.250% 5 of 6 unknown",
  ]
}

test "the active ewes that a search has found are a group" {
  rows = after("y2022\rr")
  expect rows[0] == "Rams for year 2022 (2 ewes)"
  expect rows[5] == "2 R2 6.250% 6.250% 5 of 6 unknown"
  expect after("te\rpriver\rr")[0] == "Rams for tag e, paddock river (3 ewes)"
  expect after("r")[0] == "Rams for the whole flock (4 ewes)"
}

test "one active ewe is a group" { expect after("tL1\r\rr")[0] == "Rams for L1 (1 ewe)" }

test "rams aren't ranked without an active ewe" {
  keys = each("tD1\r", "tD1\r\r", "tR1\r", "tR1\r\r")
  expect after("{keys}r") == after(keys)
  expect after("g\r", flocks.of([]))[1] == "The records have no active ewes."
}

test "it says so if there's no ram to rank" {
  expect after("g\r\ra", flocks.of(["E,,ewe,,,,,"]))
    == ["Rams for No paddock (1 ewe)", "The records have no active rams."]
}

test "a opens the selected ram's family" { expect after("g{down}\r{down}a")[0] == "R1" }
