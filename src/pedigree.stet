// Who descends from whom. Animals are only numbers here, and src/flock.stet has their details.

// An animal's position in a pedigree.
pub type Id = Size

// A parent that's none is unknown.
pub data Parents { sire: Id? = none, dam: Id? = none }

pub type Pedigree { pub readonly parents: List<Parents> = [] }
  // Parents come before their offspring, so no animal is its own ancestor.
  claim every id, each in @parents { each.are_before(id) }

pub type Siblings = full | same_sire | same_dam

pub fn Parents.are_before(self, id: Int) -> Bool { (@sire else -1) < id and (@dam else -1) < id }

pub fn Parents.known(self) -> List<Id> { [@sire, @dam].filter_map(parent => parent) }

pub fn Pedigree.new() -> Pedigree { Pedigree {} }

pub fn Pedigree.add(edit self, parents: Parents) {
  require parents.are_before(@parents.size)

  @parents.push(parents)
}

pub fn Pedigree.ids(self) -> List<Id> {
  claim result.size == @parents.size
  claim every at, id in result { id == at }

  List.filled_by(@parents.size, id => id)
}

pub fn Pedigree.offspring(self, parent: Id) -> List<Id> {
  claim every id, each in @parents {
    result.has(id) == (each.sire == some(parent) or each.dam == some(parent))
  }

  @ids().filter(id => @parents[id].sire == some(parent) or @parents[id].dam == some(parent))
}

// Two animals that share one parent are half siblings, even if the other parent is unknown.
pub fn Pedigree.siblings(self, a: Id, b: Id) -> Siblings? {
  require a < @parents.size, b < @parents.size

  // Unknown parents never make siblings, and known ones always do.
  claim (result is not none)
    == (a != b
      and ((@parents[a].sire is some(sire) and @parents[b].sire == some(sire))
        or (@parents[a].dam is some(dam) and @parents[b].dam == some(dam))))

  claim (result == some(:full))
    == (a != b
      and @parents[a] == @parents[b]
      and @parents[a].sire is not none
      and @parents[a].dam is not none)

  if a == b { return none }
  (first, second) = (@parents[a], @parents[b])
  has_same_sire = first.sire is not none and first.sire == second.sire
  has_same_dam = first.dam is not none and first.dam == second.dam
  match (has_same_sire, has_same_dam) {
    (true, true) => :full
    (true, false) => :same_sire
    (false, true) => :same_dam
    (false, false) => none
  }
}

// Counts the gaps among an animal's two parents and four grandparents.
pub fn Pedigree.gaps(self, id: Id) -> Int {
  6 - @parents[id].known().sum(parent => 1 + @parents[parent].known().size)
}
