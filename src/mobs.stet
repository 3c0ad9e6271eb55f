// Sorts the active ewes into mobs, with one for each paddock.
import ./flock { Flock, paddock_key }
import ./groups { Group, is_active_ewe }
import ./pedigree { Id }

// Returns a group for each paddock that has active ewes, in order of name, and then one for any
// that have no paddock.
pub fn of(station: Flock) -> List<Group> {
  // Each active ewe is in a group.
  claim every id, animal in station.animals {
    if is_active_ewe(animal) {
      any group in result { group.ewes.has(id) }
    }
  }

  // A group has only active ewes, and all from one paddock.
  claim every group in result { is_one_paddock(station, group) }

  // No two mobs are for the same paddock, so no ewe is in both.
  claim result.all_distinct(group => paddock_key(station, group.ewes[0]))

  paddocks = by_paddock(station)
  var mobs = List<Group>()
  for at, paddock in paddocks {
    invariant every done in 0..at {
      every id in paddocks[done].value {
        if is_active_ewe(station.animals[id]) {
          any group in mobs { group.ewes.has(id) }
        }
      }
    }

    invariant every group in mobs { is_one_paddock(station, group) }
    invariant every group in mobs {
      every later in at..paddocks.size {
        paddock_key(station, group.ewes[0]) != paddocks[later].key
      }
    }

    name = if paddock.key.is_empty() {
      "No paddock"
    } else {
      station.animals[paddock.value[0]].paddock[..]
    }

    if groups.of(station, name, paddock.value) is some(group) { mobs.push(group) }
  }

  mobs
}

spec fn is_one_paddock(station: Flock, group: Group) -> Bool {
  (every ewe in group.ewes {
    ewe < station.animals.size and is_active_ewe(station.animals[ewe])
  })
    and every ewe in group.ewes {
      paddock_key(station, ewe) == paddock_key(station, group.ewes[0])
    }
}

// Returns the animals in each paddock, in order of name, and then those that have no paddock.
fn by_paddock(station: Flock) -> List<MapEntry<Text, List<Id>>> {
  claim result.all_distinct(paddock => paddock.key)
  claim every id in 0..station.animals.size {
    any paddock in result { paddock.value.has(id) }
  }

  claim every paddock in result { paddock.value.all_distinct(id => id) }
  claim every paddock in result {
    every id in paddock.value {
      id < station.animals.size and paddock_key(station, id) == paddock.key
    }
  }

  paddocks = station.listed.group_by(id => paddock_key(station, id))

  // Every animal is listed, so each is in its own paddock's entry before they're sorted.
  prove every id in 0..station.animals.size {
    paddocks.get(paddock_key(station, id)) is some(animals) and animals.has(id)
  }

  prove every id in 0..station.animals.size {
    any paddock in paddocks.entry_list() { paddock.value.has(id) }
  }

  paddocks.entry_list().sorted_by(each => (each.key.is_empty(), each.key[..]))
}
