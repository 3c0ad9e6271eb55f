import /src/flocks
import /src/screens { a_ram_in_each, after, down, escape, r1_in_flat, r2_in_flat }

fn mobs_after(keys: Str) -> List<Text> { copy after(keys, flocks.three_mobs())[3..] }

test "the plan has each mob as it will be after drafting" {
  expect after("{a_ram_in_each}m", flocks.three_mobs()) == [
    "Mating plan, after drafting",
    "Rams placed: 3 of 3",
    "Mob Rams Ewes Per ram In Out Held Average",
    "Flat 1 2 2.0 1 2 0 0.000%",
    "Hill 1 3 3.0 2 1 0 0.000%",
    "Top 1 2 2.0 1 1 0 0.000%",
  ]
}

test "m opens the plan from any page" {
  keys = each("", "\r", "g", "g\r", "g\r\r", "g\r\r\r", "m")
  expect mobs_after("{keys}m")
    == ["Flat NO RAM 3 0 0 0", "Hill NO RAM 2 0 0 0", "Top NO RAM 2 0 0 0"]
}

test "the plan follows the limit" {
  expect mobs_after("{a_ram_in_each}ml12.5\r")
    == ["Flat 1 3 3.0 2 2 0 4.167%", "Hill 1 2 2.0 1 1 0 0.000%", "Top 1 2 2.0 1 1 0 0.000%"]
  expect mobs_after("{a_ram_in_each}mgl25\r{escape}")
    == ["Flat 1 3 3.0 0 0 0 16.667%", "Hill 1 2 2.0 0 0 0 12.500%", "Top 1 2 2.0 0 0 0 12.500%"]
}

test "a plan that Esc goes back to follows the rams" {
  expect mobs_after("{a_ram_in_each}m{r2_in_flat}{escape}{escape}")
    == ["Flat 2 0 0.0 0 3 0", "Hill NO RAM 2 0 0 0", "Top 1 4 4.0 3 0 1 0.000%"]
  expect mobs_after("{a_ram_in_each}m{r2_in_flat}j{escape}{escape}")
    == ["Flat 1 1 1.0 0 2 0 0.000%", "Hill NO RAM 2 0 0 0", "Top 1 3 3.0 2 0 1 0.000%"]
}

test "ewes per ram is shown to the nearest tenth" {
  (ewes, shown) = each((1, "0.3"), (2, "0.7"), (151, "50.3"))
  rows = List.filled_by(3, at => "R{at},,ram,,,,,") + List.filled_by(ewes, at => "E{at},,ewe,,,,A,")
  expect after("g\rj{down}j{down}jm", flocks.of(rows))[3] == "A 3 {ewes} {shown} 0 0 0 0.000%"
}

test "a long name leaves the figures whole on a narrow screen" {
  station = flocks.of(["R,,ram,,,,,", "E,,ewe,,,,{"Long ".repeat(12)},"])
  row = screens.frame_after(station, "g\rjm", (60, 24)).text().lines()[4]
  expect screens.squeezed(row).ends_with("… 1 1 1.0 0 0 0 0.000%")
}

test "the plan says so if there are no mobs" {
  expect after("m\r", flocks.of([]))[1] == "The records have no active ewes."
}

test "s places the free rams, and a second s changes nothing" {
  keys = each("ms", "mss")
  expect mobs_after(keys)
    == ["Flat 1 3 3.0 0 0 0 0.000%", "Hill 1 2 2.0 0 0 0 0.000%", "Top 1 2 2.0 0 0 0 0.000%"]
  expect List.filled_by(3, at => after("{keys}{down.repeat(at)}\r", flocks.three_mobs())[1])
    == ["R3", "R1", "R2"]
}

test "s moves no placed ram" {
  expect after("{r1_in_flat}m", flocks.three_mobs())[1] == "Rams placed: 1 of 3"
  flat = after("{r1_in_flat}ms\r", flocks.three_mobs())
  hill = after("{r1_in_flat}ms{down}\r", flocks.three_mobs())
  expect flat[1] == "R1" and flat[5..7] == ["E1 R1 25.000% Hill", "E2 R1 25.000% Hill"]
  expect hill[1] == "R3" and hill[5] == "E5 R3 25.000% Flat"
}

test "s goes by the limit that's set" {
  // At 25%, no swap is better, so the rams go in the records' order.
  expect after("l25\rms\r", flocks.three_mobs())[1] == "R1"
}

test "without --plan, w says how to save" {
  expect mobs_after("mw").last() == "To save a plan, start the program with --plan FILE."
}
