// A plan as the CSV that's printed for the yards, and read again at the next start.
import csv
import unicode
import ./flock { Flock }
import ./mobs { Mob }
import ./outcome { Outcome }
import ./pedigree { Id }
import ./plan { MobId, Plan }
import ./records { Invalid, Problem }
import ./spelling

const header: List<Text> = ["tag", "action", "from", "to"]

type Action = join | draft | hold | remove

// One row of a file.
pub type Cells = List<Text>

// The rows under a file's header. Two sheets are equal if they have the same rows, in any order.
pub type Sheet { sorted_rows: Frozen<List<Cells>> }

pub fn Sheet.new(rows: [Cells]) -> Sheet { Sheet { sorted_rows: Frozen.of(rows.sorted()) } }

pub fn write(rows: [Cells]) -> Text {
  // Each cell is as it is in the records, with no marks for a spreadsheet, so that it reads back.
  var out = csv.Writer.for_programs(',', line_ending: :lf)
  out.write_row(header)
  for cells in rows { out.write_row(cells) }
  out.take_text()
}

// Returns the rows that go under the header, in the order that they're saved.
pub fn rows_for(station: Flock, drafted: Outcome) -> List<Cells> {
  mobs = drafted.mating.mobs
  var rows = List<Cells>()
  for mob, tally in drafted.mobs {
    for ram in tally.rams { rows.push(row(station, ram, :join, mobs[mob].paddock)) }
  }

  for tally in drafted.mobs {
    for leaver in tally.leavers {
      rows.push(match leaver.to {
        some(mob) => row(station, leaver.pairing.ewe, :draft, mobs[mob].paddock)
        none => row(station, leaver.pairing.ewe, :hold, "")
      })
    }
  }

  for tally in drafted.mobs {
    for id in tally.removed { rows.push(row(station, id, :remove, "")) }
  }

  rows
}

fn row(station: Flock, id: Id, action: Action, to: Str) -> Cells {
  [station.animals[id].tag, action.name, station.animals[id].paddock, to]
}

// A plan, and the sheet that it came from.
pub data Opened { mating: Plan, sheet: Sheet }

// The plan uses only the tag and the mob of each join. Fails with `Invalid`, which has each row
// that's wrong.
pub fn read(station: Flock, text: Str) -> Opened {
  claim if succeeds {
    every ram, _ in result.mating.places {
      ram < station.animals.size and station.animals[ram].is_active(:ram)
    }
  }

  var reader = csv.reader(text, ','), mating = Plan(station)
  var rows = List<Cells>(), named = Set<Id>(), problems = List<Problem>()
  {
    if not reader.next() or reader.row.map(name => spelling.key(name)) != header {
      fail Problem { line: reader.line, message: "the header isn't {header.join(",")}" }
    }

    while reader.next() {
      if reader.row.all(each => spelling.is_blank(each)) { continue }
      rows.push(reader.row)
      join = read_join(
        station,
        mating.mobs.value,
        edit named,
        reader.row,
        reader.line,
      ) catch problem {
        problems.push(problem)
        continue
      }

      if join is some((ram, mob)) { mating.join(ram, mob) }
    }
  } catch e {
    problems.push(match e {
      Problem(problem) => problem
      csv.ParseError(error) => Problem { line: error.line, message: "{error.kind.message()}" }
    })
  }

  if not problems.is_empty() { fail Invalid { problems } }
  Opened { mating, sheet: Sheet(rows) }
}

// Returns none for any other action. `named` has the rams of the joins so far, even those that were
// refused.
fn read_join(
  station: Flock,
  mobs: [Mob],
  edit named: Set<Id>,
  cells: [Text],
  line: Size,
) -> (Id, MobId)? {
  [tag, word, _, to] = cells.map(cell => unicode.trim(cell))
    else fail Problem { line, message: "a row has a different number of cells than the header" }
  action = Action.from_name(word.lower_ascii())
    else fail Problem { line, message: "the action \"{word}\" isn't join, draft, hold or remove" }
  if action is not :join { return none }

  ram = station.with_tag(tag) else fail Problem { line, message: "no animal has the tag \"{tag}\"" }
  if not station.animals[ram].is_active(:ram) {
    fail Problem { line, message: "{tag} isn't an active ram" }
  }

  if not named.add(ram) {
    fail Problem { line, message: "{station.animals[ram].tag} is joined more than once" }
  }

  place = if to.is_empty() { "without a paddock" } else { "in {to}" }
  key = spelling.key(to)
  mob = mobs.find_where(each => each.paddock_key == key) else fail Problem {
    line,
    message: "{tag} is joined to no mob: there are no active ewes {place}",
  }

  (ram, mob)
}
