// Plans the mating of 133 rams and 16 mobs of 500 ewes, among 300,000 records with 20-cell tags, on
// a screen of 60 columns.
import io
import ./driver { Driver }
import ./station { breed, lambs_a_year, rams_kept, years }

const active_rams = 133
const mobs = 16
const ewes_a_year = 2_000

fn tag(id: Int) -> Text { "982 {id.zero_pad(16)}" }

// The last two years have the active rams, and the last four the active ewes. The other ewes of
// those years are unavailable, so they're to be removed.
fn to_csv(parents: [List<Int>]) -> Text {
  var text = "tag,former_tags,sex,born,sire,dam,paddock,status\n"
  for id, known in parents {
    (year, place) = (id / lambs_a_year, id % lambs_a_year)
    age = years - 1 - year
    (sex, paddock, is_active) = if place < rams_kept {
      ("ram", "Rams", age * rams_kept + place < active_rams)
    } else {
      ("ewe", "Mob {(place % mobs).zero_pad(2)}", age < 4 and place < rams_kept + ewes_a_year)
    }

    links = if known is [sire, dam] { "{tag(sire)},{tag(dam)}" } else { "," }
    is_unavailable = sex == "ewe" and age < 4
    status = if is_active { "active" } else if is_unavailable { "unavailable" } else { "sold" }
    text.add("{tag(id)},,{sex},{1997 + year},{links},{paddock},{status}\n")
  }

  text
}

// Presses the keys, and checks that the screen has this text within five seconds.
fn answer(edit flock: Driver, keys: Str, expected: Str) {
  start = Clock.monotonic()
  flock.press(keys)
  flock.wait_for(expected)
  taken = Clock.monotonic() - start
  if taken > 5s { panic("it took {taken} to show {expected}") }
}

fn check_saved_places() {
  rows = io.read_text("plan.csv").lines().map(row => copy row)
  counts = List.filled_by(
    mobs,
    mob => rows.count(row => row.ends_with(",join,Rams,Mob {mob.zero_pad(2)}")),
  )
  if counts != List.filled_by(mobs, mob => if mob < 5 { 9 } else { 8 }) {
    panic("the mobs have {counts} rams")
  }
}

// Every ram is placed, so each row has a mark.
fn check_ranking(flock: Driver) {
  // The title bar has no room for the program's name, and is no part of the ranking.
  screen = flock.text().lines()[1..].join("\n")
  rows = screen.replace("┃", "")
    .lines()
    .filter(row => row.contains("%") and row.contains("982 "))
    .map(row => copy row)
  is_whole = rows.all(row => {
    row.words().list() is [_, "*" | "+", "982", digits, average, worst, "OVER", "LIMIT"]
      and digits.size == 16
      and average.ends_with("%")
      and worst.ends_with("%")
  })

  if rows.size < 17 or not is_whole or screen.contains("…") { panic("it showed {screen}") }
}

fn main() {
  driver.run(to_csv(breed()), plan: "plan.csv", columns: 60, (edit flock) => {
    answer(edit flock, "m", "Rams placed: 0 of 133")
    answer(edit flock, "s", "Rams placed: 133 of 133")
    answer(edit flock, "w", "Saved the plan")
    check_saved_places()
    flock.wait_for("31,720 animals to remove")

    answer(edit flock, "l0\r", "limit 0.000%")
    answer(edit flock, "g\r", "is in Mob")
    check_ranking(flock)

    // Wherever the first ram is, j joins him to this mob or frees him, so the plan has changed.
    answer(edit flock, "jl3\r", "limit 3.000%")
    answer(edit flock, "m", "The sheet is out of date")
    answer(edit flock, "w", "Saved the plan")
    answer(edit flock, "\r", "Ewes that leave")
    flock.wait_for("To remove from the paddock")
  })
}
