// Goes from a search to a pairing in the built program. Whole screens are tested in src/pages/.
import ./driver

const records = """
  tag,former_tags,sex,born,sire,dam,paddock,status
  R1,,ram,2021,S1,,Rams,
  E1,Y77,ewe,2022,S1,,River Flat,
  """

fn main() {
  driver.run(records, (edit flock) => {
    flock.wait_for("3 of 3 animals")
    flock.press("ty77\r")
    flock.wait_for("1 of 3 animals")
    flock.press("g\r")
    flock.wait_for("OVER LIMIT with 1 ewe")
    flock.press("\r\r")
    flock.wait_for("Ewe E1 → sire S1")
  })
}
