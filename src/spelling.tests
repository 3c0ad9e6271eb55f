// Other ways to write a tag or a paddock change no ranking, mob or sheet.
import unicode
import ./flock { Flock }
import ./flocks { corrected, two_mobs_rows }
import ./main { last_screen, run_with, saved_after_joins, use_files }
import ./plan_csv
import ./refusals
import ./screens { after, rams_shown }
import ./sheets { two_joins }
import ./spellings { controls }

with main

// R1 is E1's sire, however the records write that.
fn expect_r1_kept_from_e1() {
  if each(true, false) {
    expect saved_after_joins() == ["E1,draft,Flat,Hill"]
  } else {
    _ = run_with("g\r")
    expect last_screen().contains("R1 12.500% 25.000% OVER LIMIT")
  }
}

fn use_two_former_tags() {
  line_break = each("\n", "\r\n", "\r", "\u{b}", "\u{c}", "\u{85}", "\u{2028}", "\u{2029}")
  rows =
    corrected(two_mobs_rows, [("R1", :former_tags, "\"Y77{line_break}B12\""), ("E1", :sire, "Y77")])
  use_files(rows, two_joins)
}

test "a ram is kept from his daughter, whatever line break is between his former tags" {
  use_two_former_tags()
  expect_r1_kept_from_e1()
}

test "each former tag finds its ram, whatever line break is between them" {
  use_two_former_tags()
  _ = run_with("t{each("Y77", "B12")}\r\r")
  expect last_screen().contains("R1 (was Y77, B12)")
}

test "a ram is kept from his daughter, whatever control character follows her sire's tag" {
  control = each("\u{0}", "\u{2}", "\u{3}", "\u{1d}", "\u{7f}", "\u{9d}")
  use_files(corrected(two_mobs_rows, [("E1", :sire, "R1{control}")]), two_joins)
  expect_r1_kept_from_e1()
}

test "a control character doesn't split a mob" {
  use_files(corrected(two_mobs_rows, [("E2", :paddock, "Flat\u{3}")]), two_joins)
  _ = run_with("g")
  expect last_screen().contains("Paddock Ewes Flat 2 Hill 1 enter")
}

test "a control character in a join is ignored" {
  use_files(two_mobs_rows, two_joins.replace("R1", "R1\u{3}"))
  expect saved_after_joins() == ["E1,draft,Flat,Hill"]
}

test "a ram is flagged for a ewe whose paddock is spaced differently" {
  paddock = each("River  Flat", "River\u{a0}Flat")
  station = flocks.of(["R1,,ram,,,,,", "E1,,ewe,,,,River Flat,", "E2,,ewe,,R1,,{paddock},"])
  expected: List<Text> = ["1 R1 12.500% 25.000% OVER LIMIT with 1 ewe 6 of 6 unknown"]
  expect rams_shown(station) == expected and after("priver flat\rr", station)[4..] == expected
}

// These have every kind of cell, a name that isn't ASCII, and blank rows.
const varied_records = flocks.header + """
  R1,Y7;012,ram,2021,,?,Rams,active
  R2,,ram,,unknown,,Far Hill,

  ,,,,,,,
  E1,,ewe,2023,012,0,Côte,
  E2,,ewe,,R 2,E1,far hill,
  E3,,ewe,,Y7,,,
  E4,,ewe,,,,côte,unavailable

  """

const varied_plan = "tag,action,from,to\nY7,join,Rams,Côte\n\n,,,\n\"R2\",join,,\n"

// Returns the sheet that would be saved, or else why a file is refused.
fn sheet_or_problems(records_text: Str, plan_text: Str) -> Text {
  {
    station = Flock.read(records_text)
    sheets.of(station, plan_csv.read(station, plan_text).mating)
  } catch invalid {
    refusals.described(invalid).join("\n")
  }
}

test "anywhere in the records or a plan, a control character does what a zero-width space does" {
  is_in_plan = each(false, true)
  text = if is_in_plan { varied_plan[..] } else { varied_records[..] }
  places = unicode.char_indices(text).map(((at, _)) => at) + [text.size]
  for at in places {
    results = (["\u{200b}"] + controls).map(mark => {
      marked = "{text[..at]}{mark}{text[at..]}"
      result = if is_in_plan {
        sheet_or_problems(varied_records, marked)
      } else {
        sheet_or_problems(marked, varied_plan)
      }

      result.replace(mark, "<mark>")
    })

    for result in results { expect result == results[0] }
  }
}
