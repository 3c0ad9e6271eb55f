import ./flocks
import ./plans { Limit }

// Describes each ewe who leaves her mob.
fn moves(station: Flock, joins: [(Str, Str)], limit: Percent = 6.25) -> List<Text> {
  mating = plans.of(station, joins)
  draft(station, mating, limit).filter(each => each.leaves()).map(each => {
    "{station.animals[each.ewe].tag} {each.to.map(mob => mating.mobs[mob].name) else "held"}"
  })
}

test "a ewe goes to the mob that suits her and has the fewest ewes per ram" {
  joins = [("R1", "Flat"), ("R2", "Hill"), ("R3", "Top")]
  expect moves(flocks.three_mobs(), joins) == ["E1 Hill", "E2 Top", "E4 Flat", "E6 Hill"]
  expect moves(flocks.three_mobs(), joins, 12.5) == ["E1 Hill", "E2 Top", "E4 Flat", "E6 Flat"]
  expect moves(flocks.three_mobs(), joins, 25) == []
}

test "a mob with no ram keeps its ewes, and takes no others" {
  expect moves(flocks.three_mobs(), []) == []
  expect moves(flocks.three_mobs(), [("R1", "Flat"), ("R2", "Flat"), ("R3", "Top")])
    == ["E1 Top", "E2 Top", "E3 Top", "E6 held"]
}

test "ewes are taken in the records' order, after counting all who stay" {
  // Neither A nor his son D suits First or Second.
  station = flocks.of([
    "A,,ram,,,,,", "B,,ram,,,,,", "C,,ram,,,,,", "D,,ram,,A,,,",
    "First,,ewe,,A,,Z,", "Second,,ewe,,A,,W,", "X1,,ewe,,,,X,", "X2,,ewe,,,,X,", "Y1,,ewe,,,,Y,",
  ])
  joins = [("A", "W"), ("B", "X"), ("C", "Y"), ("D", "Z")]
  expect moves(station, joins) == ["First Y", "Second X"]
}

test "there may be no ewes" { expect moves(flocks.of(["R,,ram,,,,,"]), []) == [] }

// Follows the ticket's words, and counts everything again for each ewe.
fn draft_by_hand(station: Flock, mating: Plan, limit: Percent) -> List<Posting> {
  var postings = List<Posting>()
  for ewe in station.listed.value {
    from = mating.mobs.find_where(group => group.ewes.has(ewe)) else continue
    stays = plans.suits(station, mating.places, from, ewe, limit)
    postings.push(Posting { ewe, from, to: if stays { from } else { none } })
  }

  for at in 0..postings.size {
    if postings[at].to is not none { continue }
    var choices = List<(F64, Mob)>()
    for mob in 0..mating.mobs.size {
      rams = mating.places.count((_, his_mob) => his_mob == mob)
      if rams > 0 and plans.suits(station, mating.places, mob, postings[at].ewe, limit) {
        choices.push((F64(postings.count(each => each.to == some(mob))) / F64(rams), mob))
      }
    }

    postings[at].to = choices.min_by(choice => choice).map(choice => choice.1)
  }

  postings
}

type RamCount = Int where 1 <= it <= 20

test "any plan is drafted as it would be by hand" (seed: u32, rams: RamCount, limit: Limit) {
  (station, mating) = plans.drawn(seed, rams, ewes: 30)
  expect draft(station, mating, limit.percent) == draft_by_hand(station, mating, limit.percent)
}
