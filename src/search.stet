// Finds animals, and the groups of ewes that rams are ranked for.
import unicode
import ./flock { Flock }
import ./pedigree { Id }
import ./records { Animal }
import ./tags

// What the manager has typed. An animal has to match every part that isn't blank.
pub data Query { tag: Text = "", year: Text = "", paddock: Text = "" }

pub data Group { name: Text, ewes: List<Id> } where ewes.size > 0

pub fn Query.description(self) -> Text {
  parts = [("tag", @tag[..]), ("year", @year[..]), ("paddock", @paddock[..])]
    .filter(((_, typed)) => not typed.is_blank())
    .map(((name, typed)) => "{name} {typed.trim()}")
  if parts.is_empty() { "the whole flock" } else { parts.join(", ") }
}

// Any part of a tag or a paddock matches, and the start of a year. An animal that has had exactly
// this tag comes first, and the rest are in the file's order.
pub fn find(station: Flock, query: Query) -> List<Id> {
  claim result.all_distinct(id => id)

  // Whether a tag is worn now or was replaced, a search for it has that animal first.
  claim if query.year.trim().is_empty() and unicode.name_key(query.paddock).is_empty() {
    every id, animal in station.animals {
      if flock.has_worn(animal, query.tag) { result.first() == some(id) }
    }
  }

  (tag, year, paddock) = (tags.key(query.tag), query.year.trim(), unicode.name_key(query.paddock))
  prove appears_at(tag, tag, 0) and tag.contains(tag)
  var found = station.listed.filter(id => {
    animal = station.animals[id]
    (tag.is_empty() or has_tag(animal, each => each.contains(tag)))
      and (year.is_empty() or (animal.born is some(born) and "{born}".starts_with(year)))
      and (paddock.is_empty() or unicode.name_key(animal.paddock).contains(paddock))
  })

  if station.with_tag(query.tag) is some(exact) and found.find(exact) is some(at) {
    found.insert(0, found.remove(at))
  }

  found
}

fn has_tag(animal: Animal, matches: fn(Str) -> Bool) -> Bool {
  matches(tags.key(animal.tag)) or animal.former_tags.any(tag => matches(tags.key(tag)))
}

// Returns the active ewes among these animals, or none if there aren't any.
pub fn group_of(station: Flock, name: Str, animals: [Id]) -> Group? {
  // No active ewe is left out, and nothing else is let in.
  claim every id in animals {
    (result is some(group) and group.ewes.has(id))
      == (station.animals[id].sex is :ewe and station.animals[id].status is :active)
  }

  ewes = animals.filter(id => station.animals[id].is_active(:ewe))
  if ewes.is_empty() { none } else { Group { name, ewes } }
}

// Returns a group for each paddock that has active ewes, in order of name, and then one for any
// that have no paddock.
pub fn paddock_groups(station: Flock) -> List<Group> {
  var paddocks = Map<Text, List<Id>>()
  for id in station.listed {
    paddocks.get_or_insert(unicode.name_key(station.animals[id].paddock), []).push(id)
  }

  paddocks.entry_list().sorted_by(each => (each.key.is_empty(), each.key[..])).filter_map(each => {
    name = if each.key.is_empty() {
      "No paddock"
    } else {
      station.animals[each.value[0]].paddock[..]
    }

    group_of(station, name, each.value)
  })
}
