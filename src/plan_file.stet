// The file that --plan names, which is the only one that the program writes.
import io
import ./chance { Percent }
import ./flock { Flock }
import ./outcome { Outcome }
import ./plan { Places, Plan }
import ./plan_csv

pub data Paths { plan: Path, records: Path }

pub type PlanFile {
  // This is none without --plan.
  paths: Paths?,
  // The places that were last loaded or saved.
  kept: Places,
  // The limit of the last successful save, or the starting limit if there has been none.
  kept_limit: Percent,
  last_try: Report? = none,
}

// How a save of this outcome went.
pub data Report { of: Frozen<Outcome>, is_saved: Bool, message: Text }

// What has changed since the plan was loaded or saved.
pub type Unsaved = places | only_limit

// The plan is empty if no file is named, or if it's missing. Fails with `Invalid` for a bad one.
pub fn load(station: Flock, named: Path?) -> Plan {
  path = named else return Plan(station)
  text = io.read_text(path) catch io.Error { reason: :missing, .. } { return Plan(station) }
  plan_csv.read(station, text)
}

pub fn PlanFile.new(take paths: Paths?, loaded: Plan, limit: Percent) -> PlanFile {
  PlanFile { paths, kept: loaded.places, kept_limit: limit }
}

pub fn PlanFile.unsaved(self, mating: Plan, limit: Percent) -> Unsaved? {
  if @kept != mating.places { return :places }

  // With no ram placed, no ewe leaves at any limit.
  if @kept_limit != limit and not mating.places.is_empty() { :only_limit } else { none }
}

pub fn PlanFile.save(edit self, station: Flock, mating: Plan, drafted: Frozen<Outcome>) {
  (is_saved, message) = try_to_save(@paths, plan_csv.write(station, mating, drafted.value))
  if is_saved { (@kept, @kept_limit) = (mating.places, drafted.limit) }
  @last_try = Report { of: drafted, is_saved, message }
}

// Says how the last save went, unless the rams or the limit have changed since.
pub fn PlanFile.report(self, mating: Plan, limit: Percent) -> Report? {
  last = try @last_try
  if last.of.is_for(mating, limit) { last } else { none }
}

fn try_to_save(named: Paths?, text: Str) -> (Bool, Text) {
  paths = named else return (false, "To save a plan, start the program with --plan FILE.")
  {
    // The records can't be loaded as a plan, but a link to them could have been made since.
    if io.is_same_file(paths.plan, paths.records) {
      return (false, "Couldn't save the plan: that file is the records")
    }

    io.save(paths.plan, text)
  } catch e {
    return (false, "Couldn't save the plan: {e}")
  }

  (true, "Saved the plan in {paths.plan.display()}")
}
