// Finds animals, and the groups of ewes that rams are ranked for.
import ./flock { Flock }
import ./pedigree { Id }
import ./records { Animal }
import ./spelling
import ./tags

// What the manager has typed. An animal has to match every part that isn't blank.
pub data Query { tag: Text = "", year: Text = "", paddock: Text = "" }

pub type Group { pub readonly name: Text, pub readonly ewes: List<Id> } where ewes.size > 0
  // A ewe who was there twice would count twice in every ram's average.
  claim @ewes.all_distinct(id => id)

pub fn Query.description(self) -> Text {
  parts = [("tag", @tag[..]), ("year", @year[..]), ("paddock", @paddock[..])]
    .filter(((_, typed)) => not spelling.key(typed).is_empty())
    .map(((name, typed)) => "{name} {typed.trim()}")
  if parts.is_empty() { "the whole flock" } else { parts.join(", ") }
}

// Any part of a tag or a paddock matches, and the start of a year. An animal that has had exactly
// this tag comes first, and the rest are in the file's order.
pub fn find(station: Flock, query: Query) -> List<Id> {
  claim result.all_distinct(id => id)

  // Whether a tag is worn now or was replaced, a search for it has that animal first.
  claim if spelling.key(query.year).is_empty() and spelling.key(query.paddock).is_empty() {
    every id, animal in station.animals {
      if flock.has_worn(animal, query.tag) { result.first() == some(id) }
    }
  }

  // A search for a paddock leaves out no animal that's in it, so no ram is cleared on part of it.
  claim if tags.key(query.tag).is_empty() and spelling.key(query.year).is_empty() {
    every id in 0..station.animals.size {
      if paddock_key(station, id) == spelling.key(query.paddock) { result.has(id) }
    }
  }

  var found =
    matching(station, tags.key(query.tag), spelling.key(query.year), spelling.key(query.paddock))
  if station.with_tag(query.tag) is some(exact) { move_to_front(edit found, exact) }
  found
}

// The tag, the year and the paddock are keys, and an empty one matches every animal.
fn matching(station: Flock, tag: Str, year: Str, paddock: Str) -> List<Id> {
  claim result.all_distinct(id => id)
  claim every id, animal in station.animals {
    if year.is_empty()
        and (tag.is_empty()
          or tags.key(animal.tag) == tag
          or animal.former_tags.any(each => tags.key(each) == tag))
        and (paddock.is_empty() or paddock_key(station, id) == paddock) {
      result.has(id)
    }
  }

  prove appears_at(tag, tag, 0) and tag.contains(tag)
  prove appears_at(paddock, paddock, 0) and paddock.contains(paddock)
  station.listed.filter(id => {
    animal = station.animals[id]
    (tag.is_empty() or has_tag(animal, each => each.contains(tag)))
      and (year.is_empty() or (animal.born is some(born) and "{born}".starts_with(year)))
      and (paddock.is_empty() or paddock_key(station, id).contains(paddock))
  })
}

fn move_to_front(edit ids: List<Id>, first: Id) {
  proved require ids.all_distinct(id => id)

  claim ids.all_distinct(id => id) and every id in old ids { ids.has(id) }
  claim if (old ids).has(first) { ids.first() == some(first) }

  at = ids.find(first) else return
  ids.insert(0, ids.remove(at))
}

fn has_tag(animal: Animal, matches: fn(Str) -> Bool) -> Bool {
  matches(tags.key(animal.tag)) or animal.former_tags.any(tag => matches(tags.key(tag)))
}

// Returns the active ewes among these animals, or none if there aren't any.
pub fn group_of(station: Flock, name: Str, animals: [Id]) -> Group? {
  proved require animals.all_distinct(id => id)

  // No active ewe is left out, and nothing else is let in.
  claim every id in animals {
    (result is some(group) and group.ewes.has(id)) == is_active_ewe(station.animals[id])
  }

  claim if result is some(group) {
    every ewe in group.ewes { animals.has(ewe) }
  }

  ewes = animals.filter(id => station.animals[id].is_active(:ewe))
  if ewes.is_empty() { none } else { Group { name, ewes } }
}

// Returns a group for each paddock that has active ewes, in order of name, and then one for any
// that have no paddock.
pub fn paddock_groups(station: Flock) -> List<Group> {
  // Each active ewe is in a group.
  claim every id, animal in station.animals {
    if is_active_ewe(animal) {
      any group in result { group.ewes.has(id) }
    }
  }

  // A group has only active ewes, and all from one paddock.
  claim every group in result { is_one_paddock(station, group) }

  // No two groups are for the same paddock, so no ewe is in both.
  claim result.all_distinct(group => paddock_key(station, group.ewes[0]))

  paddocks = by_paddock(station)
  var groups = List<Group>()
  for at, paddock in paddocks {
    invariant every done in 0..at {
      every id in paddocks[done].value {
        if is_active_ewe(station.animals[id]) {
          any group in groups { group.ewes.has(id) }
        }
      }
    }

    invariant every group in groups { is_one_paddock(station, group) }
    invariant every group in groups {
      every later in at..paddocks.size {
        paddock_key(station, group.ewes[0]) != paddocks[later].key
      }
    }

    name = if paddock.key.is_empty() {
      "No paddock"
    } else {
      station.animals[paddock.value[0]].paddock[..]
    }

    if group_of(station, name, paddock.value) is some(group) { groups.push(group) }
  }

  groups
}

spec fn is_active_ewe(animal: Animal) -> Bool { animal.sex is :ewe and animal.status is :active }

spec fn is_one_paddock(station: Flock, group: Group) -> Bool {
  (every ewe in group.ewes {
    ewe < station.animals.size and is_active_ewe(station.animals[ewe])
  })
    and every ewe in group.ewes {
      paddock_key(station, ewe) == paddock_key(station, group.ewes[0])
    }
}

// Returns the animals in each paddock, in order of name, and then those that have no paddock.
fn by_paddock(station: Flock) -> List<MapEntry<Text, List<Id>>> {
  claim result.all_distinct(paddock => paddock.key)
  claim every id in 0..station.animals.size {
    any paddock in result { paddock.value.has(id) }
  }

  claim every paddock in result { paddock.value.all_distinct(id => id) }
  claim every paddock in result {
    every id in paddock.value {
      id < station.animals.size and paddock_key(station, id) == paddock.key
    }
  }

  paddocks = station.listed.group_by(id => paddock_key(station, id))

  // Every animal is listed, so each is in its own paddock's entry before they're sorted.
  prove every id in 0..station.animals.size {
    paddocks.get(paddock_key(station, id)) is some(animals) and animals.has(id)
  }

  prove every id in 0..station.animals.size {
    any paddock in paddocks.entry_list() { paddock.value.has(id) }
  }

  paddocks.entry_list().sorted_by(each => (each.key.is_empty(), each.key[..]))
}

pub fn paddock_key(station: Flock, id: Id) -> Text { spelling.key(station.animals[id].paddock) }
