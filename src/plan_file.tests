import file_details
import system { FakeDisk }
import ./flocks
import ./plans

with Fs, Disk, FileInfo, FileControl = FakeDisk.new()

// Saves a plan with these joins in plan.csv, and says how that went.
fn save_joins(joins: [(Str, Str)]) -> Report {
  station = flocks.three_mobs()
  mating = plans.of(station, joins)
  var file = PlanFile(Paths { plan: "plan.csv", records: "flock.csv" }, load(station, none), 6.25)
  file.save(station, Frozen.of(Outcome(station, mating, 6.25)))
  file.report(mating, 6.25) else panic("it was just saved")
}

test "a link to the records isn't saved through" {
  io.save("flock.csv", "the records")
  file_details.make_symlink("flock.csv", "plan.csv")
  expect save_joins([]).message == "Couldn't save the plan: that file is the records"
  expect io.read_text("flock.csv") == "the records"
}

test "a power cut leaves the old plan or the new, and the new once it's said to be saved" {
  (before, after) = ([("R1", "Flat")], [("R2", "Top"), ("R3", "Top")])
  expect save_joins(before).is_saved

  Disk.power_loss_after = each(0..8)
  report = save_joins(after)
  Disk.restart(each(0..4))

  station = flocks.three_mobs()
  found = load(station, "plan.csv").mating
  expect found == plans.of(station, after)
    or (not report.is_saved and found == plans.of(station, before))
}
