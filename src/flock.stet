// A station's animals, linked to their parents.
part linking

import graph
import ./births
import ./doubtful_parents { doubt_about, hides_no_parent, numbered_tags }
import ./kinship { Kinship }
import ./ordering { is_ordering, parents_first }
import ./pedigree { Id, Parents, Pedigree }
import ./records { Animal, Invalid, Problem, Row, all_tags, has_worn }
import ./spelling
import ./tags { Tags }

pub type Flock {
  // An animal's Id is its position here, and in the kinship's pedigree.
  pub readonly animals: List<Animal>,
  pub readonly kinship: Kinship,
  // Every animal, in the file's order. Parents that have no row come last.
  pub readonly listed: Frozen<List<Id>>,
  pub readonly unlisted_count: Size,
  // These give positions in `listed`.
  tags: Tags,
}
  claim @kinship.pedigree.parents.size == @animals.size
  // Every animal is listed once.
  claim is_ordering(@listed, @animals.size)
  // The table of tags has each animal's tags, old and new, and no others.
  claim every tag: Text {
    if @tags.owner(tag) is some(number) {
      number < @listed.size and has_worn(@animals[@listed[number]], tag)
    }
  }
  claim every number, id in @listed {
    every tag in all_tags(@animals[id]) { @tags.owner(tag) == some(number) }
  }
  // No sire is a ewe, every dam is, and no lamb was born in an earlier year than its parent.
  claim every id, parents in @kinship.pedigree.parents {
    are_possible(@animals, @animals[id], parents)
  }

// Fails with `Invalid` if the records can't be read, or can't all be true.
pub fn Flock.read(text: Str) -> Flock {
  claim if succeeds and records.read(text) returns rows { result.is_made_of(rows) }
  claim if succeeds { births.are_in_order(result.animals, result.kinship.pedigree) }
  claim if succeeds and records.read(text) returns rows {
    every row in rows {
      hides_no_parent(rows, row.sire) and hides_no_parent(rows, row.dam)
    }
  }

  station = link(records.read(text))
  problems = births.problems(station.animals, station.kinship.pedigree)
  if not problems.is_empty() { fail Invalid { problems } }
  station
}

// Returns the animal that has this tag, or once had it.
pub fn Flock.with_tag(self, tag: Str) -> Id? {
  // A tag finds each animal that has worn it, so no two have, and it finds no other.
  claim every id, animal in @animals { (result == some(id)) == has_worn(animal, tag) }
  claim if result is some(id) { id < @animals.size }

  @listed[try @tags.owner(tag)]
}

pub fn Flock.parents(self, id: Id) -> Parents { @kinship.pedigree.parents[id] }

// Two animals are in the same paddock if this is the same for both, and isn't empty.
pub fn paddock_key(station: Flock, id: Id) -> Text { spelling.key(station.animals[id].paddock) }

type Role = sire | dam

spec fn are_possible(animals: [Animal], lamb: Animal, parents: Parents) -> Bool {
  (if parents.sire is some(id) {
    id < animals.size and can_have(animals[id], :sire, lamb)
  } else {
    true
  })
    and (if parents.dam is some(id) {
      id < animals.size and can_have(animals[id], :dam, lamb)
    } else {
      true
    })
}

spec fn can_have(parent: Animal, role: Role, lamb: Animal) -> Bool {
  if parent.born is some(year) and lamb.born is some(lamb_year) and lamb_year < year {
    return false
  }

  match role {
    :sire => parent.sex is :ram | :wether
    :dam => parent.sex is :ewe
  }
}

// The animals are those of the rows, in order. Each one's parents are the animals that have worn
// the tags in its row, and where the row has none, so has the pedigree. Any other animal is
// unlisted, and has no parents.
spec fn Flock.is_made_of(self, rows: [Row]) -> Bool {
  parents = @kinship.pedigree.parents
  @listed.size == rows.size + @unlisted_count and every number, id in @listed {
    if number < rows.size {
      @animals[id] == rows[number].animal and are_named(@animals, parents[id], rows[number])
    } else {
      @animals[id].status is :unlisted and parents[id] == Parents {}
    }
  }
}

spec fn are_named(animals: [Animal], parents: Parents, row: Row) -> Bool {
  is_named(animals, parents.sire, row.sire) and is_named(animals, parents.dam, row.dam)
}

spec fn is_named(animals: [Animal], parent: Id?, written: Text?) -> Bool {
  tag = written else return parent is none
  parent is some(id) and id < animals.size and has_worn(animals[id], tag)
}
