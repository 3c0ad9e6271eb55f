// Finds animals by tag, birth year or paddock.
import ./flock { Flock, paddock_key }
import ./pedigree { Id }
import ./records { Animal, has_worn }
import ./spelling
import ./tags

// What the manager has typed. An animal has to match every part that isn't blank.
pub data Query { tag: Text = "", year: Text = "", paddock: Text = "" }

pub fn Query.description(self) -> Text {
  parts = [("tag", @tag[..]), ("year", @year[..]), ("paddock", @paddock[..])]
    .filter(((_, typed)) => not spelling.key(typed).is_empty())
    .map(((name, typed)) => "{name} {typed.trim()}")
  if parts.is_empty() { "the whole flock" } else { parts.join(", ") }
}

// Any part of a tag or a paddock matches, and the start of a year. An animal that has had exactly
// this tag comes first, and the rest are in the file's order.
pub fn find(station: Flock, query: Query) -> List<Id> {
  claim result.all_distinct(id => id)

  // Whether a tag is worn now or was replaced, a search for it has that animal first.
  claim if spelling.key(query.year).is_empty() and spelling.key(query.paddock).is_empty() {
    every id, animal in station.animals {
      if has_worn(animal, query.tag) { result.first() == some(id) }
    }
  }

  // A search for a paddock leaves out no animal that's in it, so no ram is cleared on part of it.
  claim if tags.key(query.tag).is_empty() and spelling.key(query.year).is_empty() {
    every id in 0..station.animals.size {
      if paddock_key(station, id) == spelling.key(query.paddock) { result.has(id) }
    }
  }

  var found =
    matching(station, tags.key(query.tag), spelling.key(query.year), spelling.key(query.paddock))
  if station.with_tag(query.tag) is some(exact) { move_to_front(edit found, exact) }
  found
}

// The tag, the year and the paddock are keys, and an empty one matches every animal.
fn matching(station: Flock, tag: Str, year: Str, paddock: Str) -> List<Id> {
  claim result.all_distinct(id => id)
  claim every id, animal in station.animals {
    if year.is_empty()
        and (tag.is_empty()
          or tags.key(animal.tag) == tag
          or animal.former_tags.any(each => tags.key(each) == tag))
        and (paddock.is_empty() or paddock_key(station, id) == paddock) {
      result.has(id)
    }
  }

  prove appears_at(tag, tag, 0) and tag.contains(tag)
  prove appears_at(paddock, paddock, 0) and paddock.contains(paddock)
  station.listed.filter(id => {
    animal = station.animals[id]
    (tag.is_empty() or has_tag(animal, each => each.contains(tag)))
      and (year.is_empty() or (animal.born is some(born) and "{born}".starts_with(year)))
      and (paddock.is_empty() or paddock_key(station, id).contains(paddock))
  })
}

fn move_to_front(edit ids: List<Id>, first: Id) {
  proved require ids.all_distinct(id => id)

  claim ids.all_distinct(id => id) and every id in old ids { ids.has(id) }
  claim if (old ids).has(first) { ids.first() == some(first) }

  at = ids.find(first) else return
  ids.insert(0, ids.remove(at))
}

fn has_tag(animal: Animal, matches: fn(Str) -> Bool) -> Bool {
  matches(tags.key(animal.tag)) or animal.former_tags.any(tag => matches(tags.key(tag)))
}
