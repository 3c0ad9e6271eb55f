// When the plan page and q say that the sheet is out of date, in the whole program.
import csv
import ./flocks { corrected, three_mobs_rows, two_mobs_rows, two_rams_rows }
import ./main {
  about_limit, about_places, about_sheet, asks_after, file_text, is_stale_after, last_screen,
  run_with, stale_notice, use_files,
}
import ./screens { r1_in_flat, r2_in_flat }
import ./sheets { e1_drafted, three_mobs_sheet, two_joins }

with main

test "a sheet that was saved at another limit is out of date, and opening it doesn't change it" {
  use_files(two_mobs_rows, two_joins)
  (limit, is_stale) = each(("25", false), ("6.25", true))
  Env.arguments = ["flock.csv", "--plan", "plan.csv", "--limit", limit]
  expect is_stale_after("") == is_stale and last_screen().contains(about_sheet) == is_stale
  expect file_text("plan.csv") == two_joins
}

test "q asks about an old sheet even if the plan page was never opened" {
  use_files(two_mobs_rows, two_joins)
  expect run_with("q") == 130 and last_screen().contains(about_sheet)
}

test "a failed save leaves the sheet out of date" {
  use_files(two_mobs_rows, two_joins)
  Fs.free_bytes = 0
  expect is_stale_after("mw") and last_screen().contains("Couldn't save the plan")
}

test "w brings the sheet up to date, until the plan changes" {
  use_files(two_mobs_rows, two_joins)
  (keys, is_stale) = each(("mw", false), ("mwl25\r", true), ("mwl25\rl6.25\r", false))
  expect is_stale_after(keys) == is_stale and file_text("plan.csv") == e1_drafted
}

test "q gives the sheet as its reason only if it has no other" {
  use_files(two_mobs_rows, two_joins)
  (keys, reason) = each(("l5\r", about_limit), ("g\rj", about_places))
  expect is_stale_after(keys)
  expect last_screen().contains(reason) and not last_screen().contains(about_sheet)
}

test "a sheet that has only been through a spreadsheet isn't out of date" {
  rewritten = "\u{feff}"
    + [
      `"tag","action","from","to"`,
      `"E1","draft","Flat","Hill"`,
      `"R2","join","Rams","Hill"`,
      `"R1","join","Rams","Flat"`,
    ].join("\r\n")
  use_files(two_mobs_rows, each(e1_drafted, rewritten))
  expect not is_stale_after("")
}

test "a sheet is out of date once the records are corrected, or a row is added by hand" {
  match each(0..3) {
    0 => use_files(corrected(two_mobs_rows, [("H1", :sire, "R2")]), e1_drafted)
    1 => use_files(two_mobs_rows, e1_drafted + "E2,hold,Flat,\n")
    else => {
      retagged = corrected(two_mobs_rows, [("E1", :former_tags, "E1"), ("E1", :tag, "E9")])
      use_files(retagged, e1_drafted)
    }
  }

  expect is_stale_after("") and last_screen().contains(about_sheet)
}

test "with no file, there's no sheet to be out of date" {
  use_files(corrected(two_mobs_rows, [("R3", :paddock, "Flat")]), none)
  if each(true, false) { Env.arguments = ["flock.csv"] }
  (keys, has_ram) = each(("", false), ("ms", true))
  expect asks_after(keys) == has_ram and not last_screen().contains("out of date")
}

test "a header that's spelled another way doesn't make a sheet out of date, and w rewrites it" {
  opened = e1_drafted.replace("tag,action,from,to", "Tag, Action,From,To")
  use_files(two_rams_rows, opened)
  (keys, left) = each(("", opened[..]), ("mw", e1_drafted[..]))
  expect not is_stale_after(keys) and file_text("plan.csv") == left
}

test "a sheet can be out of date with no active ewes, and w then empties it" {
  sold = corrected(two_rams_rows, [
    ("E1", :status, "sold"),
    ("E2", :status, "sold"),
    ("H1", :status, "sold"),
  ])
  use_files(sold, "{sheets.header}E1,draft,Flat,Hill\n")
  if each(true, false) {
    expect is_stale_after("") and last_screen().contains(about_sheet)
  } else {
    expect not is_stale_after("mqnw") and file_text("plan.csv") == sheets.header
  }

  expect last_screen().contains("The records have no active ewes.")
}

test "an empty plan that's saved is a sheet, which goes out of date as any other does" {
  use_files(two_rams_rows, none)
  (keys, is_stale, rows) = each(
    ("mw", false, ""),
    ("mws", true, ""),
    ("mwsqnw", false, "R2,join,Rams,Flat\nR1,join,Rams,Hill\n"),
  )
  expect is_stale_after(keys) == is_stale and last_screen().contains(about_places) == is_stale
  expect file_text("plan.csv") == sheets.header + rows
}

// What can happen to the records, to the sheet or on the screen, once a sheet has been saved.
type Event =
  | correct(row: u8, choice: u8)
  | drop_row(row: u8)
  | repeat_row(row: u8)
  | edit_cell(row: u8, column: u8, choice: u8)
  | move_row(row: u8)
  | add_blank_row(row: u8, choice: u8)
  | press(choice: u8)

type Events = List<Event> where it.size <= 4

const corrections: List<(flocks.Column, Text)> = [
  (:sire, "R1"),
  (:sire, "R2"),
  (:sire, ""),
  (:paddock, "Top"),
  (:paddock, "flat"),
  (:status, "unavailable"),
  (:status, "sold"),
]

const presses: List<Text> = ["mw", "l25\r", "l12.5\r", "l6.25\r", "m", "ms", r1_in_flat, r2_in_flat]

fn cells_of(text: Str) -> List<List<Text>> {
  text.lines().map(row => row.split(',').map(cell => copy cell))
}

fn sorted_rows_in(name: Str) -> List<List<Text>> {
  rows = csv.rows(file_text(name) else panic("there's no {name}"), ',')
  rows[1..].filter(row => not row.join("").trim().is_empty()).sorted()
}

test "whatever happened since a save, I'm warned just when w would change the sheet" (
  events: Events,
  is_from_spreadsheet: Bool,
) {
  var animals = copy three_mobs_rows, rows = copy cells_of(three_mobs_sheet)[1..], keys = ""
  for event in events {
    match event {
      // Only these ewes are corrected, so every mob keeps a ewe and the joins stay good.
      :correct(row, choice) => {
        (column, value) = corrections[choice % corrections.size]
        animals = corrected(animals, [(["E1", "E2", "E4", "E6"][row % 4], column, value)])
      }
      :drop_row(row) => rows.remove(row % rows.size)
      :repeat_row(row) => if not rows[row % rows.size].any(cell => cell.contains("join")) {
        rows.push(rows[row % rows.size])
      }
      :edit_cell(row, column, choice) => {
        edit cells = rows[row % rows.size]
        edit cell = cells[column % cells.size]
        cell = if choice % 2 == 0 { "{cell} " } else { cell.lower_ascii() }
      }
      :move_row(row) => rows.push(rows.remove(row % rows.size))
      :add_blank_row(row, choice) => rows.insert(row % rows.size, List.filled(1 + choice % 5, ""))
      :press(choice) => keys.add(presses[choice % presses.size])
    }
  }

  lines = (cells_of(three_mobs_sheet)[..1] + rows).map(row => {
    if is_from_spreadsheet { "\"{row.join("\",\"")}\"\r\n" } else { "{row.join(",")}\n" }
  })

  opened = "{if is_from_spreadsheet { "\u{feff}" } else { "" }}{lines.join("")}"
  use_files(animals, opened)
  has_asked = asks_after(keys)
  (screen, sheet) = (last_screen(), sorted_rows_in("plan.csv"))

  // The same start and keys, and then w, give the plan that was on the screen.
  Stdin.scheduled.clear()
  Fs.files["plan.csv"] = copy opened.bytes
  _ = run_with("{keys}mw")
  is_stale = sheet != sorted_rows_in("plan.csv")
  expect screen.contains(stale_notice) == is_stale
  expect has_asked == (is_stale or screen.contains(about_limit))
}
