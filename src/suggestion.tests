import ./flocks
import ./plan { Places }
import ./plans { Limit, RamCount }

fn suggested(station: Flock, take mating: Plan, limit: Percent = 6.25) -> Plan {
  place_free_rams(station, edit mating, limit)
  mating
}

test "rams are placed so that ewes can stay, around those who are placed already" {
  station = flocks.three_mobs()
  expect suggested(station, Plan(station))
    == plans.of(station, [("R3", "Flat"), ("R1", "Hill"), ("R2", "Top")])
  expect suggested(station, plans.of(station, [("R1", "Flat")]))
    == plans.of(station, [("R1", "Flat"), ("R3", "Hill"), ("R2", "Top")])
}

// Returns how many of these unrelated rams go to mobs of these sizes.
fn ram_counts(rams: Size, sizes: [Size]) -> List<Size> {
  var rows = List.filled_by(rams, at => "R{at},,ram,,,,,")
  for mob, size in sizes {
    rows += List.filled_by(size, at => "E{mob}-{at},,ewe,,,,M{mob},")
  }

  station = flocks.of(rows)
  suggested(station, Plan(station)).rams_by_mob(station).map(own => own.size)
}

test ram_counts {
  9, [50, 51, 1] => [1, 2, 1]
  1, [2, 3, 3]   => [0, 1, 0]
  2, [2, 3, 4]   => [0, 1, 1]
  4, [60, 120]   => [1, 3]
  3, [101, 101]  => [2, 1]
  0, [3]         => [0]
  2, []          => []
}

test "a ram who's left free is swapped in if he's better" {
  station = flocks.of(["Sire,,ram,,,,,", "Stranger,,ram,,,,,", "E,,ewe,,Sire,,Flat,"])
  expect suggested(station, Plan(station)) == plans.of(station, [("Stranger", "Flat")])
}

// Follows NOTES.md's rule for `s`, and returns how many rams each mob ends with.
fn counts_by_hand(station: Flock, start: Plan) -> List<Int> {
  sizes = start.mobs.map(group => group.ewes.size)
  var counts = List.filled_by(sizes.size, mob => Int(start.places.count((_, his) => his == mob)))
  for _ in start.places.size..plans.active_rams(station).size {
    mobs = List.filled_by(sizes.size, mob => mob)
    if mobs.all(mob => counts[mob] * 50 >= sizes[mob]) { break }
    counts[mobs.sorted_by(mob => (F64(counts[mob]) / F64(sizes[mob]), -sizes[mob], mob))[0]] += 1
  }

  counts
}

// `over` has each ram with each ewe that he's over the limit with.
fn staying(mobs: [Mob], places: Places, over: Set<(Id, Id)>) -> Int {
  var total = 0
  for mob, group in mobs {
    rams = places.keys().filter(ram => places.get(ram) == some(mob))
    total += group.ewes.count(ewe => not rams.any(ram => over.has((ram, ewe))))
  }

  total
}

fn with_swap(places: Places, a: Id, b: Id) -> Places {
  Map.of(places.entry_list(), each => {
    (if each.key == a { b } else if each.key == b { a } else { each.key }, each.value)
  })
}

test "any suggestion fills the right places, and no swap would let more ewes stay" (
  seed: u32,
  rams: RamCount,
  is_large: Bool,
  limit: Limit,
) {
  (station, start) = plans.drawn(seed, rams, ewes: if is_large { 330 } else { 20 })
  mating = suggested(station, start, limit.percent)
  expect start.places.all((ram, mob) => mating.places.get(ram) == some(mob))
  expect mating.rams_by_mob(station).map(own => Int(own.size)) == counts_by_hand(station, start)
  expect suggested(station, start, limit.percent) == mating
  expect suggested(station, mating, limit.percent) == mating

  free = plans.active_rams(station).filter(ram => not start.places.has(ram))
  expect mating.places.all((ram, _) => start.places.has(ram) or free.has(ram))

  var over = Set<(Id, Id)>()
  for ram in plans.active_rams(station) {
    for at, lamb in station.kinship.lamb_inbreeding(ram, station.listed.value) {
      if chance.percent(lamb) > limit.percent { over.add((ram, station.listed[at])) }
    }
  }

  best = staying(mating.mobs.value, mating.places, over)
  for at, a in free {
    for b in free[..at] {
      expect staying(mating.mobs.value, with_swap(mating.places, a, b), over) <= best
    }
  }
}
