// Finds the animals that the records have in a mob's paddock, but that have no place in its mating.
import ./flock { Flock, paddock_key }
import ./pedigree { Id }
import ./plan { Plan }

// Returns the animals to be taken out of each mob's paddock, in the records' order.
pub fn by_mob(station: Flock, mating: Plan) -> List<List<Id>> {
  claim result.size == mating.mobs.size

  // No ram is left in a mob's paddock without a place, and no unavailable ewe with a joined ram.
  claim every mob, removed in result {
    every id in 0..station.animals.size {
      if must_go(station, mating, mob, id) { removed.has(id) }
    }
  }

  // No other animal is removed.
  claim every mob, removed in result {
    every id in removed {
      id < station.animals.size and must_go(station, mating, mob, id)
    }
  }

  by_paddock = outsiders_by_paddock(station, mating)
  var removed = List<List<Id>>()
  for mob, group in mating.mobs.value {
    has_ram = mating.places.any((_, his_mob) => his_mob == mob)
    found = by_paddock.get(paddock_key(station, group.ewes[0])) else []
    removed.push(found.filter(id => has_ram or station.animals[id].sex is :ram))
  }

  removed
}

spec fn must_go(station: Flock, mating: Plan, mob: Int, id: Id) -> Bool {
  animal = station.animals[id]
  is_free_ram =
    animal.sex is :ram and animal.status is :active | :unavailable and not mating.places.has(id)
  is_unavailable_ewe = animal.sex is :ewe and animal.status is :unavailable
  has_ram = any _, his_mob in mating.places { his_mob == mob }
  paddock = paddock_key(station, id)
  not paddock.is_empty()
    and paddock == paddock_key(station, mating.mobs[mob].ewes[0])
    and (is_free_ram or (is_unavailable_ewe and has_ram))
}

// Leaves out those with a blank paddock, since they aren't known to be with any other animal.
fn outsiders_by_paddock(station: Flock, mating: Plan) -> Map<Text, List<Id>> {
  claim every id in 0..station.animals.size {
    if is_outsider(station, mating, id) and not paddock_key(station, id).is_empty() {
      result.get(paddock_key(station, id)) is some(found) and found.has(id)
    }
  }

  claim every paddock, found in result {
    every id in found {
      id < station.animals.size
        and is_outsider(station, mating, id)
        and paddock_key(station, id) == paddock
        and not paddock.is_empty()
    }
  }

  var by_paddock = Map<Text, List<Id>>()
  for at, id in station.listed.value {
    invariant every done in 0..at {
      if is_outsider(station, mating, station.listed[done])
          and not paddock_key(station, station.listed[done]).is_empty() {
        by_paddock.get(paddock_key(station, station.listed[done])) is some(found)
          and found.has(station.listed[done])
      }
    }

    invariant every paddock, found in by_paddock {
      every each in found {
        each < station.animals.size
          and is_outsider(station, mating, each)
          and paddock_key(station, each) == paddock
          and not paddock.is_empty()
      }
    }

    if not is_outsider(station, mating, id) { continue }
    paddock = paddock_key(station, id)
    if not paddock.is_empty() { by_paddock.get_or_insert(paddock, []).push(id) }
  }

  by_paddock
}

// Says whether this animal is on the station and could breed, but is in no mob.
fn is_outsider(station: Flock, mating: Plan, id: Id) -> Bool {
  animal = station.animals[id]
  match animal.sex {
    :ram => animal.status is :active | :unavailable and not mating.places.has(id)
    :ewe => animal.status is :unavailable
    :wether => false
  }
}
