import file_details
import system { FakeDisk }
import ./flocks
import ./plans
import ./working_plan { SaveReport, WorkingPlan }

with Fs, Disk, FileInfo, FileControl = FakeDisk.new()

fn named_file() -> PlanFile { PlanFile { path: "plan.csv", records_path: "flock.csv" } }

// Saves a plan with these joins in plan.csv, and says how that went.
fn save_joins(joins: [(Str, Str)]) -> SaveReport {
  station = flocks.three_mobs()
  var plan = WorkingPlan(station, 6.25, named_file())
  plan.mating = plans.of(station, joins)
  plan.save(station)
  plan.save_report() else panic("it was just saved")
}

test "a link to the records isn't saved through" {
  io.save("flock.csv", "the records")
  file_details.make_symlink("flock.csv", "plan.csv")
  expect save_joins([]) == :failed("that file is the records")
  expect io.read_text("flock.csv") == "the records"
}

test "a power cut leaves the old plan or the new, and the new once it's said to be saved" {
  (before, after) = ([("R1", "Flat")], [("R2", "Top"), ("R3", "Top")])
  expect save_joins(before) is :saved(_)

  Disk.power_loss_after = each(0..8)
  report = save_joins(after)
  Disk.restart(each(0..4))

  station = flocks.three_mobs()
  found = WorkingPlan.open(station, 6.25, named_file()).mating
  expect found == plans.of(station, after)
    or (report is not :saved(_) and found == plans.of(station, before))
}
