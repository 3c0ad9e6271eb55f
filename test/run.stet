// Goes from a search to a pairing in the built program, and saves a plan on a real disk. Whole
// screens are tested in src/pages/.
import io
import ./driver

const records = """
  tag,former_tags,sex,born,sire,dam,paddock,status
  R1,,ram,2021,S1,,Rams,
  E1,Y77,ewe,2022,S1,,River Flat,
  """

fn check_saving() {
  driver.run(records, plan: "nowhere/plan.csv", (edit flock) => {
    flock.press("g\rjmw")
    flock.wait_for("no such file or folder")
    flock.press("q")
    flock.wait_for("Quit without saving?")
    flock.press("ng\rj")
  })

  driver.run(records, plan: "plan.csv", (edit flock) => flock.press("g\rjmw"))
  saved = io.read_text("plan.csv")
  if saved != "tag,action,from,to\nR1,join,Rams,River Flat\nE1,hold,River Flat,\n" {
    panic("it saved {saved}")
  }

  driver.run(records, plan: "plan.csv", (edit flock) => {
    flock.press("g\r")
    flock.wait_for("R1 is in River Flat")
  })

  if io.read_text("flock.csv") != records { panic("the records have changed") }
}

fn main() {
  driver.run(records, (edit flock) => {
    flock.wait_for("3 of 3 animals")
    flock.press("ty77\r")
    flock.wait_for("1 of 3 animals")
    flock.press("g\r")
    flock.wait_for("OVER LIMIT with 1 ewe")
    flock.press("\r\r")
    flock.wait_for("Ewe E1 → sire S1")
  })

  check_saving()
}
