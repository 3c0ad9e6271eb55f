// Why the two passes of src/kinship.stet give the textbook's kinship. This is only for proofs.
import ./chance { certain }
import ./halving { halves }
import ./pedigree { Pedigree }
import ./textbook { dam, gap, generations, is_shallow, kinship, sire }

// A gene of the animal's is traced back until it's in an animal that comes before `edge`. This is
// the chance that it's then in `ancestor`, and it's what the pass going up has found so far.
pub spec fn reaches(family: Pedigree, animal: Int, ancestor: Int, edge: Int) -> Int {
  decreases animal + 1
  claim result == 0 or generations(family, ancestor) <= generations(family, animal)

  if animal <= gap { return 0 }
  if animal < edge {
    return if animal == ancestor { certain } else { 0 }
  }

  by_sire = reaches(family, sire(family, animal), ancestor, edge)
  by_dam = reaches(family, dam(family, animal), ancestor, edge)
  (by_sire + by_dam) / 2
}

// The chance that a gene of the animal's came down through this ancestor.
pub spec fn through(family: Pedigree, animal: Int, ancestor: Int) -> Int {
  reaches(family, animal, ancestor, ancestor + 1)
}

pub spec fn variance(family: Pedigree, id: Int) -> Int {
  (father, mother) = (sire(family, id), dam(family, id))
  certain / 2 - (kinship(family, father, father) + kinship(family, mother, mother)) / 4
}

// The part of an animal's kinship with `id` that isn't by way of that one's parents.
pub spec fn own_part(family: Pedigree, animal: Int, id: Int) -> Int {
  through(family, animal, id) * variance(family, id) / certain
}

proof fn reaches_exactly(family: Pedigree, animal: Int, ancestor: Int, edge: Int) {
  require is_shallow(family, animal)
  decreases animal + 1

  spec by_sire = reaches(family, sire(family, animal), ancestor, edge)
  spec by_dam = reaches(family, dam(family, animal), ancestor, edge)
  claim halves(reaches(family, animal, ancestor, edge), 60 - generations(family, animal))
  claim if animal >= edge {
    2 * reaches(family, animal, ancestor, edge) == by_sire + by_dam
  }

  halving.certain_halves()
  if animal > gap and animal >= edge {
    reaches_exactly(family, sire(family, animal), ancestor, edge)
    reaches_exactly(family, dam(family, animal), ancestor, edge)
    halving.mean_halves(by_sire, by_dam, 60 - generations(family, animal))
  }
}

// Moving the edge past an animal hands half of what came through it to each of its parents.
pub spec fn is_handed_up(family: Pedigree, animal: Int, ancestor: Int, id: Int) -> Bool {
  half = through(family, animal, id) / 2
  reaches(family, animal, ancestor, id)
    == reaches(family, animal, ancestor, id + 1)
      + (if ancestor == sire(family, id) { half } else { 0 })
      + (if ancestor == dam(family, id) { half } else { 0 })
}

pub proof fn step_up(family: Pedigree, animal: Int, ancestor: Int, id: Int) {
  require is_shallow(family, animal), 0 <= ancestor < id
  decreases animal + 1
  claim is_handed_up(family, animal, ancestor, id)

  if animal > id {
    (father, mother) = (sire(family, animal), dam(family, animal))
    step_up(family, father, ancestor, id)
    step_up(family, mother, ancestor, id)
    reaches_exactly(family, animal, ancestor, id)
    reaches_exactly(family, animal, ancestor, id + 1)
    reaches_exactly(family, animal, id, id + 1)
  }
}

// An animal's kinship with `id` is that one's own part, and half of each of its parents' kinship.
pub proof fn step_down(family: Pedigree, animal: Int, id: Int) {
  require is_shallow(family, animal), is_shallow(family, id), id >= 0

  spec by_sire = kinship(family, animal, sire(family, id))
  spec by_dam = kinship(family, animal, dam(family, id))
  claim kinship(family, animal, id) == own_part(family, animal, id) + (by_sire + by_dam) / 2

  step_down_undivided(family, animal, id)
  textbook.places_left(family, animal, sire(family, id))
  textbook.places_left(family, animal, dam(family, id))
  halving.mean_halves(by_sire, by_dam, 0)
}

proof fn step_down_undivided(family: Pedigree, animal: Int, id: Int) {
  require is_shallow(family, animal), is_shallow(family, id), id >= 0
  decreases animal + 1

  spec father = sire(family, id)
  spec mother = dam(family, id)
  claim 2 * certain * kinship(family, animal, id)
    == 2 * through(family, animal, id) * variance(family, id)
      + certain * (kinship(family, animal, father) + kinship(family, animal, mother))

  if animal <= gap { return }
  if animal < id {
    textbook.is_never_rounded(family, id, animal)
  } else if animal == id {
    step_down_to_itself(family, id)
  } else {
    step_down_undivided(family, sire(family, animal), id)
    step_down_undivided(family, dam(family, animal), id)
    reaches_exactly(family, animal, id, id + 1)
    textbook.is_never_rounded(family, animal, id)
    if father != gap { textbook.is_never_rounded(family, animal, father) }
    if mother != gap { textbook.is_never_rounded(family, animal, mother) }
  }
}

proof fn step_down_to_itself(family: Pedigree, id: Int) {
  require is_shallow(family, id), id >= 0

  spec father = sire(family, id)
  spec mother = dam(family, id)
  claim 2 * kinship(family, id, id)
    == 2 * variance(family, id) + kinship(family, id, father) + kinship(family, id, mother)

  textbook.places_left(family, father, father)
  textbook.places_left(family, mother, mother)
}
