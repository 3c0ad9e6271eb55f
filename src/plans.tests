// Plans and generated stations for other tests to use.
import random
import ./chance { Percent }
import ./flock { Flock }
import ./flocks
import ./pedigree { Id }
import ./plan { Plan }

// Joins each ram to the mob with this name.
pub fn of(station: Flock, joins: [(Str, Str)]) -> Plan {
  var mating = Plan(station)
  for (tag, name) in joins {
    mob = mating.mobs.find_where(each => each.name() == name) else panic("there's no {name}")
    mating.join(flocks.id(station, tag), mob)
  }

  mating
}

pub type RamCount = Int where 1 <= it <= 20

// Turns any numbers into a station of this many rams and ewes, and a plan that places about a third
// of the rams. The paddocks' rows are mixed, and one mob has no paddock. Each ewe is by one of the
// rams, and may be out of a ewe on a later row, so the records' order isn't the pedigree's.
pub fn drawn(seed: u32, rams: RamCount, ewes: Size) -> (Flock, Plan) {
  var rng = random.new(u64(seed)), rows = List<Text>()
  for at in 0..rams {
    status = if rng.below(8) == 0 { "sold" } else { "active" }
    rows.push("R{at},Old{at},ram,,S{rng.below(rams)},,Rams,{status}")
  }

  for at in 0..ewes {
    dam = if rng.below(2) == 0 { "E{at + 1 + rng.below(5)}" } else { "" }
    paddock = ["Top", "Flat", "FLAT", "Hill", ""][rng.below(5)]
    status = if rng.below(8) == 0 { "sold" } else { "active" }
    rows.push("E{at},,ewe,,R{rng.below(rams)},{dam},{paddock},{status}")
  }

  station = flocks.of(rows)
  (station, with_some_rams_placed(station, edit rng))
}

// Turns any number into a station of six mobs, and a plan with a ram in each, which drafts many
// small lots. Most ewes of the first two mobs are by their own mob's ram, and each is out of any
// ram's daughter, so at the lower limits some lots' mobs don't suit her.
pub fn drawn_with_small_lots(seed: u32) -> (Flock, Plan) {
  mobs = 6
  var rng = random.new(u64(seed)), rows = List<Text>()
  for mob in 0..mobs {
    rows.push("R{mob},,ram,,,,Rams,")
    rows.push("D{mob},,ewe,,R{mob},,,sold")
    for at in 0..=rng.below(3) { rows.push("U{mob}-{at},,ewe,,,,M{mob},") }
  }

  for at in 0..20 {
    mob = rng.below(2)
    sire = if rng.below(5) == 0 { rng.below(mobs) } else { mob }
    rows.push("E{at},,ewe,,R{sire},D{rng.below(mobs)},M{mob},")
  }

  station = flocks.of(rows)
  var mating = Plan(station)
  for mob, ram in active_rams(station) { mating.join(ram, mob) }
  (station, mating)
}

// Turns any number into a station in which any kind of animal may be in any paddock, and a plan
// that places about a third of the rams. Parents have later rows, so the records' order isn't the
// pedigree's.
pub fn drawn_with_mixed_paddocks(seed: u32) -> (Flock, Plan) {
  paddocks = ["Top", "Flat", "FLAT", "Hill", "Far Hill", "far  hill", "No paddock", "", "\u{200b}"]
  statuses = ["active", "active", "", "unavailable", "unavailable", "sold", "culled", "dead"]
  var rng = random.new(u64(seed)), rows = List<Text>()
  for at in 0..30 {
    sex = if at % 2 == 0 { "ewe" } else if rng.below(5) == 0 { "wether" } else { "ram" }
    sire = at / 2 * 2 + 3 + 2 * rng.below(4)
    (paddock, status) = (paddocks[rng.below(paddocks.size)], statuses[rng.below(statuses.size)])
    rows.push("A{at},,{sex},,A{sire},,{paddock},{status}")
  }

  station = flocks.of(rows)
  (station, with_some_rams_placed(station, edit rng))
}

fn with_some_rams_placed(station: Flock, edit rng: random.Rng) -> Plan {
  var mating = Plan(station)
  for ram in active_rams(station).reversed() {
    if mating.mobs.size > 0 and rng.below(3) == 0 { mating.join(ram, rng.below(mating.mobs.size)) }
  }

  mating
}

pub fn active_rams(station: Flock) -> List<Id> {
  station.listed.filter(id => station.animals[id].is_active(:ram))
}

// Says whether none of a mob's rams is over the limit with this ewe, by looking at each pairing.
pub fn suits(station: Flock, places: plan.Places, mob: Int, ewe: Id, limit: Percent) -> Bool {
  places.all((ram, his_mob) => {
    his_mob != mob or chance.percent(station.kinship.lamb_inbreeding(ram, [ewe])[0]) <= limit
  })
}

// These are the figures that related animals most often have, so many pairings are at the limit.
pub table Limit | percent: Percent {
  strict        | 0
  cousins       | 6.25
  half_siblings | 12.5
}
