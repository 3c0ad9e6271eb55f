import ./flocks
import ./plans { Limit, RamCount }

fn figure(station: Flock, ram: Id, ewe: Id) -> Int {
  station.kinship.lamb_inbreeding(ram, [ewe])[0]
}

test "every active ewe is in one mob or held, and the counts add up" (
  seed: u32,
  rams: RamCount,
  limit: Limit,
) {
  (station, mating) = plans.drawn(seed, rams, ewes: 30)
  mobs = Outcome(station, mating, limit.percent).mobs
  held =
    mobs.flat_map(mob => mob.leavers.filter(each => each.to is none)).map(each => each.pairing.ewe)
  expect (mobs.flat_map(mob => mob.ewes) + held).sorted()
    == station.listed.filter(id => station.animals[id].is_active(:ewe)).sorted()
  expect mobs.flat_map(mob => mob.rams).sorted() == mating.places.keys().sorted()

  for at, mob in mobs {
    own = mating.mobs[at].ewes
    expect mob.drafted_in == mob.ewes.count(ewe => not own.has(ewe))
    expect mob.ewes.size == own.size + mob.drafted_in - mob.drafted_out() - mob.held()
    expect mob.leavers.map(each => each.pairing.ewe) == own.filter(ewe => not mob.ewes.has(ewe))
    expect mob.rams == plans.active_rams(station).filter(ram => mating.places.get(ram) == some(at))
  }
}

test "each average and worst ram is what the pairings give" (
  seed: u32,
  rams: RamCount,
  limit: Limit,
) {
  (station, mating) = plans.drawn(seed, rams, ewes: 30)
  for mob in Outcome(station, mating, limit.percent).mobs {
    lambs = mob.rams.flat_map(ram => mob.ewes.map(ewe => figure(station, ram, ewe)))
    (total, whole) = (lambs.sum(lamb => i128(lamb)) * 100_000, i128(chance.certain) * lambs.size)
    expect (mob.average is none) == lambs.is_empty()
    if mob.average is some(shown) {
      expect whole * (shown.units - 1) < total <= whole * shown.units
    }

    for leaver in mob.leavers {
      figures = mob.rams.map(ram => figure(station, ram, leaver.pairing.ewe))
      expect figures.max() == some(leaver.pairing.inbreeding)
      expect figures.find(leaver.pairing.inbreeding) == mob.rams.find(leaver.worst_ram)
    }
  }
}

test "an average is rounded once, and not ram by ram" {
  station = flocks.of([
    "A,,ram,,,,,", "B,,ram,,,,,", "E1,,ewe,,A,,Flat,", "E2,,ewe,,B,,Flat,", "E3,,ewe,,B,,Flat,",
  ])
  mobs = Outcome(station, plans.of(station, [("A", "Flat"), ("B", "Flat")]), 25).mobs
  expect mobs[0].average == some(12.5)
}
