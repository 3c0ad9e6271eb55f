// Finds the animals that the records have in a mob's paddock, but that have no place in its mating.
import ./flock { Flock }
import ./pedigree { Id }
import ./plan { Plan }
import ./search { paddock_key }

// Returns the animals to be taken out of each mob's paddock, in the records' order.
pub fn by_mob(station: Flock, mating: Plan) -> List<List<Id>> {
  by_paddock = station.listed
    .filter(id => is_free_ram(station, mating, id))
    .group_by(id => paddock_key(station, id))

  mating.mobs.map(group => {
    // Animals with a blank paddock aren't known to be together.
    paddock = paddock_key(station, group.ewes[0])
    if paddock.is_empty() { return List<Id>() }
    by_paddock.get(paddock) else []
  })
}

fn is_free_ram(station: Flock, mating: Plan, id: Id) -> Bool {
  animal = station.animals[id]
  animal.sex is :ram and animal.status is :active | :unavailable and not mating.places.has(id)
}
