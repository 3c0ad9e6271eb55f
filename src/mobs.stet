// Sorts the active ewes into mobs, with one for each paddock.
import ./flock { Flock, paddock_key }
import ./groups { Group, is_active_ewe }
import ./pedigree { Id }

// The active ewes of one paddock. Those whose paddock is blank are a mob too, and its `paddock` and
// `paddock_key` are empty.
pub type Mob {
  // This is spelled as on the first row that has it, whichever animal that's for.
  pub readonly paddock: Text,
  pub readonly paddock_key: Text,
  pub readonly ewes: List<Id>,
} where ewes.size > 0
  claim @ewes.all_distinct(id => id)

// This is only for the screen, since a real paddock could be called "No paddock" too.
pub fn Mob.name(self) -> Text {
  if @paddock_key.is_empty() { "No paddock" } else { @paddock }
}

pub fn Mob.group(self) -> Group {
  claim result.ewes == @ewes

  Group(@name(), @ewes)
}

// Returns a mob for each paddock that has active ewes, in order of name, and then one for any that
// have no paddock.
pub fn of(station: Flock) -> List<Mob> {
  // Each active ewe is in a mob.
  claim every id, animal in station.animals {
    if is_active_ewe(animal) {
      any mob in result { mob.ewes.has(id) }
    }
  }

  // A mob has only active ewes, and all from its own paddock.
  claim every mob in result { is_one_paddock(station, mob) }

  // No two mobs are for the same paddock, so no ewe is in both.
  claim result.all_distinct(mob => mob.paddock_key)

  paddocks = by_paddock(station)
  var mobs = List<Mob>()
  for at, entry in paddocks {
    invariant every done in 0..at {
      every id in paddocks[done].value {
        if is_active_ewe(station.animals[id]) {
          any mob in mobs { mob.ewes.has(id) }
        }
      }
    }

    invariant every mob in mobs {
      every later in at..paddocks.size { mob.paddock_key != paddocks[later].key }
    }

    ewes = entry.value.filter(id => station.animals[id].is_active(:ewe))
    if ewes.is_empty() { continue }

    // A cell that counts as blank may still have invisible characters in it.
    paddock = if entry.key.is_empty() { "" } else { station.animals[entry.value[0]].paddock[..] }
    mobs.push(Mob { paddock, paddock_key: entry.key, ewes })
  }

  mobs
}

spec fn is_one_paddock(station: Flock, mob: Mob) -> Bool {
  every ewe in mob.ewes {
    ewe < station.animals.size
      and is_active_ewe(station.animals[ewe])
      and paddock_key(station, ewe) == mob.paddock_key
  }
}

// Returns the animals in each paddock, in order of name, and then those that have no paddock.
fn by_paddock(station: Flock) -> List<MapEntry<Text, List<Id>>> {
  claim result.all_distinct(paddock => paddock.key)
  claim every id in 0..station.animals.size {
    any paddock in result { paddock.value.has(id) }
  }

  claim every paddock in result { paddock.value.all_distinct(id => id) }
  claim every paddock in result {
    every id in paddock.value {
      id < station.animals.size and paddock_key(station, id) == paddock.key
    }
  }

  paddocks = station.listed.group_by(id => paddock_key(station, id))

  // Every animal is listed, so each is in its own paddock's entry before they're sorted.
  prove every id in 0..station.animals.size {
    paddocks.get(paddock_key(station, id)) is some(animals) and animals.has(id)
  }

  prove every id in 0..station.animals.size {
    any paddock in paddocks.entry_list() { paddock.value.has(id) }
  }

  // Without this, the prover needs its long search to see that no animal is in a list twice.
  prove every paddock in paddocks.entry_list() {
    paddock.value == station.listed.filter(id => paddock_key(station, id) == paddock.key)
  }

  paddocks.entry_list().sorted_by(each => (each.key.is_empty(), each.key[..]))
}

// For each mob, returns those of these animals that are in its paddock, in the order given. An
// animal with a blank paddock isn't known to be with any other, so it's in no list.
pub fn in_paddocks(station: Flock, mobs: [Mob], animals: [Id]) -> List<List<Id>> {
  claim result.size == mobs.size
  claim every at, found in result {
    every id in animals {
      if is_in_paddock(station, id, mobs[at]) { found.has(id) }
    }
  }

  claim every at, found in result {
    every id in found { animals.has(id) and is_in_paddock(station, id, mobs[at]) }
  }

  paddocks = animals.group_by(id => paddock_key(station, id))
  mobs.map(mob => if mob.paddock_key.is_empty() {
    []
  } else {
    paddocks.get(mob.paddock_key) else []
  })
}

spec fn is_in_paddock(station: Flock, id: Id, mob: Mob) -> Bool {
  not mob.paddock_key.is_empty() and paddock_key(station, id) == mob.paddock_key
}
