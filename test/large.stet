// Runs the built program on thirty years of a 10,000-ewe station's lambs, and checks the memory
// that new searches take, and one pairing against the textbook's recursion.
import ./driver
import ./station { breed, ewes_kept, lambs_a_year, rams_kept, years }

fn to_csv(parents: [List<Int>]) -> Text {
  var text = "tag,former_tags,sex,born,sire,dam,paddock,status\n"
  for id, known in parents {
    (year, place) = (id / lambs_a_year, id % lambs_a_year)
    sex = if place < rams_kept { "ram" } else { "ewe" }
    links = if known is [sire, dam] { "T{sire},old{dam}" } else { "," }
    status = if year >= years - 4 and place < rams_kept + ewes_kept { "active" } else { "sold" }
    text.add("T{id},old{id},{sex},{1997 + year},{links},Hill,{status}\n")
  }

  text
}

fn kinship(parents: [List<Int>], a: Int, b: Int, edit known: Map<(Int, Int), F64>) -> F64 {
  (younger, older) = (max(a, b), min(a, b))
  if known.get((younger, older)) is some(found) { return found }
  var sum = 0.0
  if a == b {
    sum = 1.0
      + if parents[a] is [sire, dam] { kinship(parents, sire, dam, edit known) } else { 0.0 }
  } else {
    for parent in parents[younger] { sum += kinship(parents, parent, older, edit known) }
  }

  known[(younger, older)] = sum / 2.0
  sum / 2.0
}

fn number_of(tag: Str) -> Int {
  tag.trim_prefix("T").to_int() else panic("{tag} isn't a tag")
}

// Each f opens another search, and the earlier ones are kept for Esc to go back to.
fn check_new_searches(edit flock: driver.Driver) {
  before = flock.memory()

  // The dialog shows that every key before it has been read.
  flock.press("f".repeat(300) + "l")
  flock.wait_for("Inbreeding limit")
  added = flock.memory() - before
  if added >= 50_000_000 { panic("300 new searches took {added / 1_000_000} MB") }
  flock.press("\r")
}

fn main() {
  parents = breed()
  driver.run(to_csv(parents), (edit flock) => {
    flock.wait_for("300,000 of 300,000 animals")
    check_new_searches(edit flock)
    flock.press("told290000\r\r")
    flock.wait_for("T290000 (was old290000)")
    flock.press("g\r")
    flock.wait_for("Rams for Hill (10,000 ewes)")
    flock.wait_for("of 280")

    // Open the last ram's worst pairing, and then its most distant shared ancestor.
    flock.press("\x1b[F\r\r")
    flock.wait_for("Closest lines")
    [ram, "with", ewe] = flock.text().lines()[1].words().list() else panic("there's no heading")
    var known = Map<(Int, Int), F64>()
    expected = kinship(parents, number_of(ram), number_of(ewe), edit known)
    flock.wait_for("Lamb's inbreeding: {((expected * 100_000.0).ceil() / 1000.0).to_fixed(3)}%")
    flock.press("\x1b[F\r")
    flock.wait_for("Half siblings")
  })
}
