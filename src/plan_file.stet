// The file that --plan names, which is the only one that the program writes.
import io
import ./chance { Percent }
import ./flock { Flock }
import ./outcome { Outcome }
import ./plan { Places, Plan }
import ./plan_csv { Opened, Sheet }

pub data Paths { plan: Path, records: Path }

pub type PlanFile {
  // This is none without --plan.
  paths: Paths?,
  // The places that were last loaded or saved.
  kept: Places,
  // The limit of the last successful save, or the starting limit if there has been none.
  kept_limit: Percent,
  // The rows that were last loaded or saved. This is none until there's a file.
  sheet: Sheet?,
  last_try: Report? = none,
  // A large sheet is too slow to compare for each key. This is cleared whenever `sheet` changes.
  last_comparison: Comparison? = none,
}

data Comparison { to: Frozen<Outcome>, differs: Bool }

// How a save of this outcome went.
pub data Report { of: Frozen<Outcome>, is_saved: Bool, message: Text }

// Why the file may not have the plan. If there are several reasons, the first of these is given.
pub type Unsaved = places | only_limit | only_sheet

// The plan is empty if no file is named, or if it's missing. Fails with `Invalid` for a bad one.
pub fn load(station: Flock, named: Path?) -> Opened {
  path = named else return Opened { mating: Plan(station) }
  text = io.read_text(path) catch io.Error { reason: :missing, .. } {
    return Opened { mating: Plan(station) }
  }

  plan_csv.read(station, text)
}

pub fn PlanFile.new(take paths: Paths?, loaded: Opened, limit: Percent) -> PlanFile {
  PlanFile { paths, kept: loaded.mating.places, kept_limit: limit, sheet: loaded.sheet }
}

// Drafting is slow, so this does it only if the answer depends on it.
pub fn PlanFile.unsaved(
  edit self,
  station: Flock,
  mating: Plan,
  limit: Percent,
  edit outcomes: outcome.Cache,
) -> Unsaved? {
  if @kept != mating.places { return :places }

  // With no ram placed, no ewe leaves at any limit.
  if @kept_limit != limit and not mating.places.is_empty() { return :only_limit }
  if @sheet is none { return none }
  drafted = outcomes.get(station, mating, limit)
  if @is_out_of_date(station, drafted) { :only_sheet } else { none }
}

// Says whether there's a file, and its rows aren't those that would be saved now.
pub fn PlanFile.is_out_of_date(edit self, station: Flock, drafted: Frozen<Outcome>) -> Bool {
  sheet = @sheet else return false
  if @last_comparison is some(last) and last.to.is_for(drafted.mating, drafted.limit) {
    return last.differs
  }

  differs = sheet != Sheet(plan_csv.rows_for(station, drafted.value))
  @last_comparison = Comparison { to: drafted, differs }
  differs
}

pub fn PlanFile.save(edit self, station: Flock, drafted: Frozen<Outcome>) {
  rows = plan_csv.rows_for(station, drafted.value)
  (is_saved, message) = try_to_save(@paths, plan_csv.write(rows))
  if is_saved {
    (@kept, @kept_limit) = (drafted.mating.places, drafted.limit)
    (@sheet, @last_comparison) = (Sheet(rows), none)
  }

  @last_try = Report { of: drafted, is_saved, message }
}

// Says how the last save went, unless the rams or the limit have changed since.
pub fn PlanFile.report(self, mating: Plan, limit: Percent) -> Report? {
  last = try @last_try
  if last.of.is_for(mating, limit) { last } else { none }
}

fn try_to_save(named: Paths?, text: Str) -> (Bool, Text) {
  paths = named else return (false, "To save a plan, start the program with --plan FILE.")
  {
    // The records can't be loaded as a plan, but a link to them could have been made since.
    if io.is_same_file(paths.plan, paths.records) {
      return (false, "Couldn't save the plan: that file is the records")
    }

    io.save(paths.plan, text)
  } catch e {
    return (false, "Couldn't save the plan: {e}")
  }

  (true, "Saved the plan in {paths.plan.display()}")
}
