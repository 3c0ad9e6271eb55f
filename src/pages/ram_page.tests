import /src/screens { after, down }

const open_r1 = "g{down}\r{down}\r"

test "opening a ram lists his pairings, with the worst first" {
  expect after(open_r1) == [
    "R1 with River Flat, worst first",
    "Ewe Lamb's inbreeding Flag Gaps",
    "E1 12.500% OVER LIMIT 3 of 6 unknown",
    "E2 0.000% 4 of 6 unknown",
    "E3 0.000% 4 of 6 unknown",
  ]
}

test "a opens the selected ewe's family" { expect after("{open_r1}{down}a")[0] == "E2" }
