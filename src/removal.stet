// Finds the animals that the records have in a mob's paddock, but that have no place in its mating.
import ./flock { Flock, paddock_key }
import ./mobs
import ./pedigree { Id }
import ./plan { Plan }

// Returns the animals to be taken out of each mob's paddock, in the records' order.
pub fn by_mob(station: Flock, mating: Plan) -> List<List<Id>> {
  claim result.size == mating.mobs.size

  // No ram is left in a mob's paddock without a place, and no unavailable ewe with a joined ram.
  claim every mob, removed in result {
    every id in 0..station.animals.size {
      if must_go(station, mating, mob, id) { removed.has(id) }
    }
  }

  // No other animal is removed.
  claim every mob, removed in result {
    every id in removed {
      id < station.animals.size and must_go(station, mating, mob, id)
    }
  }

  outsiders = station.listed.filter(id => is_outsider(station, mating, id))
  found = mobs.in_paddocks(station, mating.mobs.value, outsiders)
  prove every id in 0..station.animals.size {
    if is_outsider(station, mating, id) { outsiders.has(id) }
  }

  List.filled_by(found.size, mob => {
    has_ram = mating.places.any((_, his_mob) => his_mob == mob)
    found[mob].filter(id => has_ram or station.animals[id].sex is :ram)
  })
}

spec fn must_go(station: Flock, mating: Plan, mob: Int, id: Id) -> Bool {
  animal = station.animals[id]
  is_free_ram =
    animal.sex is :ram and animal.status is :active | :unavailable and not mating.places.has(id)
  is_unavailable_ewe = animal.sex is :ewe and animal.status is :unavailable
  has_ram = any _, his_mob in mating.places { his_mob == mob }
  paddock = paddock_key(station, id)
  not paddock.is_empty()
    and paddock == mating.mobs[mob].paddock_key
    and (is_free_ram or (is_unavailable_ewe and has_ram))
}

// Says whether this animal is on the station and could breed, but is in no mob.
fn is_outsider(station: Flock, mating: Plan, id: Id) -> Bool {
  animal = station.animals[id]
  match animal.sex {
    :ram => animal.status is :active | :unavailable and not mating.places.has(id)
    :ewe => animal.status is :unavailable
    :wether => false
  }
}
