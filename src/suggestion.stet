// Suggests places for the rams that are free.
import bitset { BitSet }
import ./chance { Percent }
import ./flock { Flock }
import ./mobs { Mob }
import ./pedigree { Id }
import ./plan { MobId, Plan }

const ewes_per_ram = 50

// `barred` has a set for each mob, of the ewes that he's over the limit with. Here a ewe is known
// by her position in her mob.
data FreeRam { id: Id, barred: List<BitSet> }

// The vacancies, while rams are being tried in them.
type Trial {
  // A vacancy is room for one more ram, and this has the mob of each.
  vacancies: List<MobId>,
  // The first rams fill the vacancies, in order, and any others stay free.
  rams: List<FreeRam>,
  // For each mob, the ewes that the rams who were already in it let stay.
  suited: List<BitSet>,
  // For each vacancy, the ewes that all the mob's other rams let stay.
  at_stake: List<BitSet>,
}

// Joins free rams to the mobs that need them, and moves no ram who's already placed.
pub fn place_free_rams(station: Flock, edit mating: Plan, limit: Percent) {
  claim every ram, mob in old mating.places { mating.places.get(ram) == some(mob) }
  claim every ram, _ in mating.places {
    (old mating.places).has(ram)
      or (ram < station.animals.size and station.animals[ram].is_active(:ram))
  }

  free =
    station.listed.filter(id => station.animals[id].is_active(:ram) and not mating.places.has(id))
  placed = mating.rams_by_mob(station)
  vacancies = find_vacancies(mating.mobs.value, placed.map(rams => rams.size), free.size)
  if vacancies.is_empty() { return }

  var trial = Trial(station, mating.mobs.value, placed, free, vacancies, limit)
  while trial.swap_for_the_better() {
    invariant every ram in trial.rams { free.has(ram.id) }
  }

  for at, mob in vacancies { mating.join(trial.rams[at].id, mob) }
}

// Returns the mob of each vacancy to fill. `counts` has the number of rams that each mob starts
// with.
fn find_vacancies(mobs: [Mob], take counts: List<Size>, free_rams: Size) -> List<MobId> {
  var vacancies = List<MobId>()
  while vacancies.size < free_rams {
    mob = neediest(mobs, counts) else break
    if counts[mob] * ewes_per_ram >= mobs[mob].ewes.size { break }
    counts[mob] += 1
    vacancies.push(mob)
  }

  vacancies
}

// Returns the mob with the fewest rams per ewe. A tie goes to the larger mob, and then the first.
fn neediest(mobs: [Mob], counts: [Size]) -> MobId? {
  if mobs.is_empty() { return none }
  var best: MobId = 0
  for mob, each in mobs {
    (ewes, best_ewes) = (each.ewes.size, mobs[best].ewes.size)
    if (counts[mob] * best_ewes, -ewes) < (counts[best] * ewes, -best_ewes) { best = mob }
  }

  best
}

fn Trial.new(
  station: Flock,
  mobs: [Mob],
  placed: [List<Id>],
  free: [Id],
  vacancies: [MobId],
  limit: Percent,
) -> Trial {
  claim every ram in result.rams { free.has(ram.id) }

  suited = List.filled_by(mobs.size, mob => {
    ewes = mobs[mob].ewes
    var barred = BitSet.new()
    for ram in placed[mob] {
      barred.add_all(over_limit(station.kinship.lamb_inbreeding(ram, ewes), limit))
    }

    barred.complement(ewes.size)
  })

  // One pass over the pedigree gives a ram's figures for all the mobs.
  all_ewes = mobs.flat_map(mob => mob.ewes)
  rams = free.map(id => {
    lambs = station.kinship.lamb_inbreeding(id, all_ewes)
    var barred = List<BitSet>(), first = 0
    for mob in mobs {
      barred.push(over_limit(lambs[first..first + mob.ewes.size], limit))
      first += mob.ewes.size
    }

    FreeRam { id, barred }
  })

  var trial = Trial {
    vacancies: copy vacancies,
    rams,
    suited,
    at_stake: vacancies.map(_ => BitSet.new()),
  }

  for mob in 0..mobs.size { trial.find_stakes(mob) }
  trial
}

fn over_limit(lambs: [chance.Chance], limit: Percent) -> BitSet {
  var found = BitSet.new()
  for at, lamb in lambs {
    if chance.is_over(lamb, limit) { found.add(at) }
  }

  found
}

// Tries each pair of rams, keeps each swap that lets more ewes stay, and says whether there was
// one. There are only so many ewes, so in the end there isn't.
fn Trial.swap_for_the_better(edit self) -> Bool {
  claim every ram in @rams {
    any before in old @rams { before.id == ram.id }
  }

  var has_swapped = false
  for first in 0..@vacancies.size {
    for second in first + 1..@rams.size {
      if @vacancies.get(second) == some(@vacancies[first]) { continue }
      now = @ewes_lost(first, @rams[first]) + @ewes_lost(second, @rams[second])
      swapped = @ewes_lost(first, @rams[second]) + @ewes_lost(second, @rams[first])
      if swapped >= now { continue }

      @rams.swap(first, second)
      @find_stakes(@vacancies[first])
      if @vacancies.get(second) is some(mob) { @find_stakes(mob) }
      has_swapped = true
    }
  }

  has_swapped
}

// Counts the ewes that would leave only because this ram was at this position among the rams.
fn Trial.ewes_lost(self, at: Size, ram: FreeRam) -> Size {
  mob = @vacancies.get(at) else return 0
  @at_stake[at].count_shared(ram.barred[mob])
}

// Works out `at_stake` for each of a mob's vacancies, from the rams before it and then those after
// it.
fn Trial.find_stakes(edit self, mob: MobId) {
  own = List<Size>.filled_by(@vacancies.size, at => at).filter(at => @vacancies[at] == mob)
  var staying = copy @suited[mob]
  for at in own {
    @at_stake[at] = copy staying
    staying.remove_all(@rams[at].barred[mob])
  }

  staying = copy @suited[mob]
  for _, at in reverse own {
    @at_stake[at].retain_all(staying)
    staying.remove_all(@rams[at].barred[mob])
  }
}
