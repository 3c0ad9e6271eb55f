import ./flocks { Correction }
import ./plans { Limit, RamCount }

// Describes each ewe who leaves her mob.
fn moves(station: Flock, joins: [(Str, Str)], limit: Percent = 6.25) -> List<Text> {
  mating = plans.of(station, joins)
  draft(station, mating, limit).filter(each => each.leaves()).map(each => {
    "{station.animals[each.ewe].tag} {each.to.map(mob => mating.mobs[mob].name()) else "held"}"
  })
}

test "a ewe goes to the mob that suits her and has the fewest ewes per ram" {
  joins = [("R1", "Flat"), ("R2", "Hill"), ("R3", "Top")]
  expect moves(flocks.three_mobs(), joins) == ["E1 Hill", "E2 Top", "E4 Flat", "E6 Hill"]
  expect moves(flocks.three_mobs(), joins, 12.5) == ["E1 Hill", "E2 Top", "E4 Flat", "E6 Flat"]
  expect moves(flocks.three_mobs(), joins, 25) == []
}

test "a mob with no ram keeps its ewes, and takes no others" {
  expect moves(flocks.three_mobs(), []) == []
  expect moves(flocks.three_mobs(), [("R1", "Flat"), ("R2", "Flat"), ("R3", "Top")])
    == ["E1 Top", "E2 Top", "E3 Top", "E6 held"]
}

test "ewes are taken in the records' order, after counting all who stay" {
  // Neither A nor his son D suits First or Second.
  station = flocks.of([
    "A,,ram,,,,,", "B,,ram,,,,,", "C,,ram,,,,,", "D,,ram,,A,,,",
    "First,,ewe,,A,,Z,", "Second,,ewe,,A,,W,", "X1,,ewe,,,,X,", "X2,,ewe,,,,X,", "Y1,,ewe,,,,Y,",
  ])
  joins = [("A", "W"), ("B", "X"), ("C", "Y"), ("D", "Z")]
  expect moves(station, joins) == ["First Y", "Second X"]
}

test "there may be no ewes" { expect moves(flocks.of(["R,,ram,,,,,"]), []) == [] }

const four_joins = [("R1", "Flat"), ("R2", "Hill"), ("R3", "River"), ("R4", "Top")]

fn four_mobs(corrections: [Correction]) -> Flock {
  flocks.of(flocks.corrected(flocks.four_mobs_rows, corrections))
}

fn sold(tag: Str) -> Correction { (tag, :status, "sold") }

const h2_is_active: Correction = ("H2", :status, "active")

test "a lone ewe goes with a lot from her own mob" {
  expect moves(four_mobs([]), four_joins)
    == ["F1 Hill", "F2 Hill", "F3 River", "F4 Hill", "F5 River", "F6 Hill"]
}

test "a lone ewe goes with the largest lot" {
  expect moves(four_mobs([("T2", :paddock, "Hill"), ("T3", :paddock, "Hill")]), four_joins)
    == ["F1 Top", "F2 River", "F3 Top", "F4 Top", "F5 River", "F6 Top"]
}

test "a lone ewe goes by mob order if two lots are as large" {
  expect moves(four_mobs([h2_is_active, sold("F6")]), four_joins)
    == ["F1 Hill", "F2 River", "F3 Hill", "F4 River", "F5 Hill"]

  // Here River's lot is begun before Hill's, and F6 would have gone to Top.
  station = four_mobs([h2_is_active, sold("F5"), ("F1", :dam, "D1"), ("F6", :dam, "")])
  expect moves(station, four_joins, 6) == ["F1 River", "F2 Hill", "F3 Hill", "F4 River", "F6 Hill"]
}

test "two lone ewes may join one lot, but none joins another mob's" {
  station = four_mobs([sold("F5"), sold("F6"), ("T3", :sire, "R4")])
  expect moves(station, four_joins) == ["F1 Hill", "F2 Hill", "F3 Hill", "F4 Hill", "T3 Flat"]
}

test "lone ewes don't make a lot of their own" {
  station = four_mobs([h2_is_active, sold("F4"), sold("F5"), sold("F6"), sold("T3")])
  expect moves(station, four_joins) == ["F1 Hill", "F2 River", "F3 Top"]
}

test "a lone ewe passes over a lot whose ram is over the limit with her" {
  expect moves(four_mobs([]), four_joins, 6.249)
    == ["F1 Hill", "F2 Hill", "F3 River", "F4 Hill", "F5 River", "F6 River"]
}

test "a ewe still goes alone if every lot's ram is over the limit with her" {
  expect moves(four_mobs([("R3", :sire, "S1")]), four_joins, 6.249)
    == ["F1 Hill", "F2 Hill", "F3 River", "F4 Hill", "F5 River", "F6 Top"]
}

// Each ewe is from mob 0, and her id is her position. Returns where each goes in the end.
fn sent(first: [MobId?], unsuited: [List<Id>]) -> List<MobId?> {
  postings = List.filled_by(first.size, ewe => Posting { ewe, from: 0, to: first[ewe] })
  send_lone_ewes_with_others(postings, unsuited.map(ewes => Set.of(ewes))).map(each => each.to)
}

test "a lot doesn't become the largest by taking a lone ewe" {
  expect sent([1, 1, 2, 2, 3, 4], [[], [4], [], [], []]) == [1, 1, 2, 2, 2, 1]
}

test "ewes who are held or stay aren't a lot, and aren't alone in one" {
  others: MobId? = each(none, some(0))
  expect sent([others, others, 1], [[], []]) == [others, others, 1]
  expect sent([others, 1, 1], [[], []]) == [others, 1, 1]
}

// Follows README.md's words, and counts everything again for each ewe. Lone ewes still go alone.
fn draft_by_hand(station: Flock, mating: Plan, limit: Percent) -> List<Posting> {
  var postings = List<Posting>()
  for ewe in station.listed.value {
    from = mating.mobs.find_where(group => group.ewes.has(ewe)) else continue
    stays = plans.suits(station, mating.places, from, ewe, limit)
    postings.push(Posting { ewe, from, to: if stays { from } else { none } })
  }

  for at in 0..postings.size {
    if postings[at].to is not none { continue }
    var choices = List<(F64, MobId)>()
    for mob in 0..mating.mobs.size {
      rams = mating.places.count((_, his_mob) => his_mob == mob)
      if rams > 0 and plans.suits(station, mating.places, mob, postings[at].ewe, limit) {
        choices.push((F64(postings.count(each => each.to == some(mob))) / F64(rams), mob))
      }
    }

    postings[at].to = choices.min_by(choice => choice).map(choice => choice.1)
  }

  postings
}

// Sends each lone ewe with the largest lot from her mob that suits her, counting the lots afresh.
fn send_by_hand(station: Flock, mating: Plan, limit: Percent, first: [Posting]) -> List<Posting> {
  var postings = copy first
  for edit hers in postings {
    drafted = first.filter(each => each.from == hers.from and each.leaves() and each.to is not none)
    if drafted.filter(each => each.to == hers.to).map(each => each.ewe) != [hers.ewe] { continue }
    var choices = List<(Int, MobId)>()
    for mob in 0..mating.mobs.size {
      size = drafted.count(each => each.to == some(mob))
      if size >= 2 and plans.suits(station, mating.places, mob, hers.ewe, limit) {
        choices.push((-size, mob))
      }
    }

    if choices.sorted().first() is some((_, mob)) { hers.to = mob }
  }

  postings
}

test "any plan is drafted as it would be by hand" (seed: u32, rams: RamCount, limit: Limit) {
  (station, mating) = plans.drawn(seed, rams, ewes: 30)
  first = draft_by_hand(station, mating, limit.percent)
  expect draft(station, mating, limit.percent)
    == send_by_hand(station, mating, limit.percent, first)
}

test "lone ewes are sent as they would be by hand" (seed: u32, limit: Limit) {
  (station, mating) = plans.drawn_with_small_lots(seed)
  first = draft_by_hand(station, mating, limit.percent)
  expect draft(station, mating, limit.percent)
    == send_by_hand(station, mating, limit.percent, first)
}
