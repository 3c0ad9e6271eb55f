// Finds the animals that the records have in a mob's paddock, but that have no place in its mating.
import ./flock { Flock }
import ./pedigree { Id }
import ./plan { Plan }
import ./search { paddock_key }

// Returns the animals to be taken out of each mob's paddock, in the records' order.
pub fn by_mob(station: Flock, mating: Plan) -> List<List<Id>> {
  by_paddock = station.listed
    .filter(id => is_outside_plan(station, mating, id))
    .group_by(id => paddock_key(station, id))

  rams = mating.rams_by_mob(station)
  List.filled_by(mating.mobs.size, mob => {
    // Animals with a blank paddock aren't known to be together.
    paddock = paddock_key(station, mating.mobs[mob].ewes[0])
    if paddock.is_empty() { return List<Id>() }
    found = by_paddock.get(paddock) else return List<Id>()
    found.filter(id => station.animals[id].sex is :ram or not rams[mob].is_empty())
  })
}

// Says whether this animal is on the station and could breed, but is in no mob.
fn is_outside_plan(station: Flock, mating: Plan, id: Id) -> Bool {
  animal = station.animals[id]
  match animal.sex {
    :ram => animal.status is :active | :unavailable and not mating.places.has(id)
    :ewe => animal.status is :unavailable
    :wether => false
  }
}
