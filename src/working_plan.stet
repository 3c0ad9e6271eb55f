// The plan that the manager is working on, what it comes to, and whether it's saved.
import ./chance { Percent }
import ./flock { Flock }
import ./outcome { Outcome }
import ./plan { Places, Plan }
import ./plan_csv { Opened, Sheet }
import ./plan_file { PlanFile }

// A page may change `mating` or `limit` at any time. Each result that's remembered here is kept
// with the outcome that it's about, and is only used while that outcome is for those two.
pub type WorkingPlan {
  pub mating: Plan,
  pub limit: Percent,
  // This is none without --plan.
  file: PlanFile?,
  saved: Saved,
  latest_outcome: Frozen<Outcome>? = none,
  last_attempt: Attempt? = none,
}

// The plan at the last successful save, or at the start if there has been none.
data Saved {
  places: Places,
  limit: Percent,
  // This is none until there's a file.
  sheet: Sheet?,
  // A large sheet is too slow to compare for each key.
  last_comparison: Comparison? = none,
}

data Comparison { to: Frozen<Outcome>, differs: Bool }

data Attempt { to_save: Frozen<Outcome>, report: SaveReport }

pub type SaveReport = saved(file_name: Text) | failed(reason: Text) | no_file

// What differs from the last save. If several do, the first of these is given.
pub type Unsaved = places | limit | sheet

// Every ram is free if no file is named, or if it's missing. Fails with `Invalid` for a bad one.
pub fn WorkingPlan.open(station: Flock, limit: Percent, take file: PlanFile?) -> WorkingPlan {
  text = file?.read() else return WorkingPlan(station, limit, file)
  Opened { mating, sheet } = plan_csv.read(station, text)
  WorkingPlan { saved: Saved { places: mating.places, limit, sheet }, mating, limit, file }
}

// Returns a plan in which every ram is free, and which has no sheet yet.
pub fn WorkingPlan.new(station: Flock, limit: Percent, take file: PlanFile? = none) -> WorkingPlan {
  WorkingPlan {
    mating: Plan(station),
    limit,
    file,
    saved: Saved { places: Map(), limit, sheet: none },
  }
}

// Drafting is too slow to repeat for each key, so it's only done after a change.
pub fn WorkingPlan.outcome(edit self, station: Flock) -> Frozen<Outcome> {
  if @latest_outcome is some(known) and known.is_for(@mating, @limit) { return known }
  drafted = Frozen.of(Outcome(station, @mating, @limit))
  @latest_outcome = drafted
  drafted
}

// The sheet comes last, since only that needs drafting.
pub fn WorkingPlan.unsaved(edit self, station: Flock) -> Unsaved? {
  if @saved.places != @mating.places { return :places }

  // With no ram placed, no ewe leaves at any limit.
  if @saved.limit != @limit and not @mating.places.is_empty() { return :limit }
  if @is_sheet_out_of_date(station) { :sheet } else { none }
}

// Says whether there's a file, and its rows aren't those that would be saved now.
pub fn WorkingPlan.is_sheet_out_of_date(edit self, station: Flock) -> Bool {
  sheet = @saved.sheet else return false
  if @saved.last_comparison is some(last) and last.to.is_for(@mating, @limit) {
    return last.differs
  }

  drafted = @outcome(station)
  differs = sheet != Sheet(plan_csv.rows_for(station, drafted.value))
  @saved.last_comparison = Comparison { to: drafted, differs }
  differs
}

// `save_report` then says how it went.
pub fn WorkingPlan.save(edit self, station: Flock) {
  drafted = @outcome(station)
  report = @try_to_save(station, drafted.value)
  @last_attempt = Attempt { to_save: drafted, report }
}

fn WorkingPlan.try_to_save(edit self, station: Flock, drafted: Outcome) -> SaveReport {
  file = @file else return :no_file
  rows = plan_csv.rows_for(station, drafted)
  file.save(plan_csv.write(rows)) catch failure { return :failed(failure.reason) }
  @saved = Saved { places: @mating.places, limit: @limit, sheet: Sheet(rows) }
  :saved("{file.path.display()}")
}

// Says how the last save went, if it was of these places at this limit.
pub fn WorkingPlan.save_report(self) -> SaveReport? {
  last = try @last_attempt
  if last.to_save.is_for(@mating, @limit) { last.report } else { none }
}
