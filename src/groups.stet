// The ewes that rams are ranked for, which may be a mob, those that a search found, or just one.
import ./flock { Flock }
import ./pedigree { Id }
import ./records { Animal }

pub type Group { pub readonly name: Text, pub readonly ewes: List<Id> } where ewes.size > 0
  // A ewe who was there twice would count twice in every ram's average.
  claim @ewes.all_distinct(id => id)

pub fn Group.new(take name: Text, take ewes: List<Id>) -> Group {
  proved require ewes.size > 0 and ewes.all_distinct(id => id)

  Group { name, ewes }
}

// Returns the active ewes among these animals, or none if there aren't any.
pub fn of(station: Flock, name: Str, animals: [Id]) -> Group? {
  proved require animals.all_distinct(id => id)

  // No active ewe is left out, and nothing else is let in.
  claim every id in animals {
    (result is some(group) and group.ewes.has(id)) == is_active_ewe(station.animals[id])
  }

  claim if result is some(group) {
    every ewe in group.ewes { animals.has(ewe) }
  }

  ewes = animals.filter(id => station.animals[id].is_active(:ewe))
  if ewes.is_empty() { none } else { Group { name, ewes } }
}

pub spec fn is_active_ewe(animal: Animal) -> Bool {
  animal.sex is :ewe and animal.status is :active
}
