// How closely animals are related. The kinship of two animals is the chance that a gene picked from
// each is a copy of the same ancestral gene, which is also the inbreeding that their lamb would
// have.
//
// A table of every pair would be too large for a station's records. So this uses Colleau's method
// (2002), which finds one animal's kinship with all the others in two passes over the pedigree.
import ./chance { Chance, certain }
import ./colleau
import ./pedigree { Id, Pedigree }
import ./textbook { is_shallow }

pub type Kinship {
  pub readonly pedigree: Pedigree,
  // Each animal's own inbreeding.
  pub readonly inbreeding: List<Chance>,
  // The part of each animal's kinship with itself that its known parents don't explain. Geneticists
  // call twice this its Mendelian sampling variance.
  variances: List<Chance>,
}
  claim @inbreeding.size == @pedigree.parents.size and @variances.size == @pedigree.parents.size
  claim every id, own in @inbreeding { is_inbreeding(@pedigree, id, own) }
  claim are_variances(@pedigree, @variances)

// A figure is 0 unless the two have a recorded ancestor in common, so gaps never relate them. It's
// exactly the textbook's if neither has more than 30 generations of ancestors.
pub spec fn is_kinship(family: Pedigree, a: Int, b: Int, figure: Int) -> Bool {
  (figure == 0 or textbook.are_related(family, a, b))
    and if is_shallow(family, a) and is_shallow(family, b) {
      figure == textbook.kinship(family, a, b)
    }
}

spec fn is_inbreeding(family: Pedigree, id: Int, figure: Int) -> Bool {
  is_kinship(family, textbook.sire(family, id), textbook.dam(family, id), figure)
}

spec fn are_variances(family: Pedigree, variances: [Chance]) -> Bool {
  every id, each in variances {
    if is_shallow(family, id) { each == colleau.variance(family, id) }
  }
}

pub fn Kinship.new(take pedigree: Pedigree) -> Kinship {
  claim result.pedigree == pedigree

  // An animal's inbreeding is filled in at its sire's turn, so it's there before anything needs it.
  var inbreeding = List<Chance>.filled(pedigree.parents.size, 0), variances = List<Chance>()
  matings = matings_by_sire(pedigree)
  for id, own_matings in matings {
    invariant variances.size == id and inbreeding.size == pedigree.parents.size
    invariant every lamb, own in inbreeding {
      if textbook.sire(pedigree, lamb) < id or textbook.dam(pedigree, lamb) == textbook.gap {
        is_inbreeding(pedigree, lamb, own)
      } else {
        own == 0
      }
    }

    variances.push(variance(pedigree, inbreeding, id))
    last_dam = own_matings.map(((dam, _)) => dam).max() else continue
    with_sire = with_first(pedigree, variances, last_dam + 1, id)
    spec before = inbreeding
    for at, (dam, lamb) in own_matings {
      invariant every other, own in inbreeding {
        own == before[other]
          or (textbook.sire(pedigree, other) == id and is_inbreeding(pedigree, other, own))
      }

      invariant every done in 0..at {
        is_inbreeding(pedigree, own_matings[done].1, inbreeding[own_matings[done].1])
      }

      inbreeding[lamb] = with_sire[dam]
    }
  }

  Kinship { pedigree, inbreeding, variances }
}

// Returns the inbreeding of the lamb that this ram would have with each of these ewes.
pub fn Kinship.lamb_inbreeding(self, ram: Id, ewes: [Id]) -> List<Chance> {
  claim result.size == ewes.size
  claim every at, ewe in ewes { is_kinship(@pedigree, ram, ewe, result[at]) }

  last_ewe = ewes.max() else return []
  with_ram = with_first(@pedigree, @variances, last_ewe + 1, ram)
  ewes.map(ewe => with_ram[ewe])
}

// The chance that two genes picked from one animal are copies of the same ancestral gene.
pub fn with_itself(inbreeding: Chance) -> Chance { (certain + inbreeding) / 2 }

// Returns the dam and the lamb of each of an animal's matings as a sire.
fn matings_by_sire(family: Pedigree) -> List<List<(Id, Id)>> {
  claim result.size == family.parents.size
  claim every sire, matings in result {
    every (dam, lamb) in matings {
      textbook.sire(family, lamb) == sire and textbook.dam(family, lamb) == dam
    }
  }

  claim every lamb, parents in family.parents {
    if parents.sire is some(sire) and parents.dam is some(dam) { result[sire].has((dam, lamb)) }
  }

  var matings = List.filled(family.parents.size, List<(Id, Id)>())
  for lamb, parents in family.parents {
    if parents.sire is some(sire) and parents.dam is some(dam) { matings[sire].push((dam, lamb)) }
  }

  matings
}

fn variance(family: Pedigree, inbreeding: [Chance], id: Id) -> Chance {
  proved require id < inbreeding.size
  proved require every earlier in 0..id { is_inbreeding(family, earlier, inbreeding[earlier]) }
  claim if is_shallow(family, id) { result == colleau.variance(family, id) }

  certain / 2 - family.parents[id].known().sum(parent => with_itself(inbreeding[parent])) / 4
}

// Returns an animal's kinship with each of the first `count` in the pedigree.
fn with_first(family: Pedigree, variances: [Chance], count: Size, animal: Id) -> List<Chance> {
  proved require are_variances(family, variances)
  claim result.size == count
  claim every id, figure in result { is_kinship(family, animal, id, figure) }

  var chances = own_parts(family, variances, max(count, animal + 1), animal)
  chances.truncate(count)
  spec parts = chances

  // Going down, each animal adds half of each parent's kinship to that part of its own.
  for id, parents in family.parents[..count] {
    invariant every done in 0..id { is_kinship(family, animal, done, chances[done]) }
    invariant every later in id..count { chances[later] == parts[later] }

    proof if is_shallow(family, animal) and is_shallow(family, id) {
      colleau.step_down(family, animal, id)
    }

    from_sire = if parents.sire is some(sire) { chances[sire] } else { 0 }
    from_dam = if parents.dam is some(dam) { chances[dam] } else { 0 }

    // After hundreds of inbred generations, rounding can overshoot a chance that's all but certain.
    chances[id] = min(chances[id] + (from_sire + from_dam) / 2, certain)
  }

  chances
}

// Returns the part of an animal's kinship with each of the first `count` that isn't by way of that
// one's parents.
fn own_parts(family: Pedigree, variances: [Chance], count: Size, animal: Id) -> List<Chance> {
  require animal < count
  proved require are_variances(family, variances)

  claim result.size == count
  claim every id, part in result { part == 0 or textbook.descends(family, animal, id) }
  claim if is_shallow(family, animal) {
    every id, part in result { part == colleau.own_part(family, animal, id) }
  }

  // Going up, find the chance that a gene of the animal's came down through each ancestor.
  var chances = List<Chance>.filled(count, 0)
  chances[animal] = certain
  for id in reverse 0..animal + 1 {
    // This holds at any depth, and is why gaps never relate two animals.
    invariant every at, each in chances { each == 0 or textbook.descends(family, animal, at) }
    invariant if is_shallow(family, animal) {
      every at, each in chances {
        each
          == if at < id {
            colleau.reaches(family, animal, at, id)
          } else {
            colleau.own_part(family, animal, at)
          }
      }
    }

    proof if is_shallow(family, animal) {
      prove every at in 0..id { colleau.is_handed_up(family, animal, at, id) } by {
        colleau.step_up(family, animal, at, id)
      }
    }

    through = chances[id]
    if through == 0 { continue }

    // Only the animal's ancestors are ever given a chance, and this one's parents are among them.
    proof textbook.line_goes_on(family, animal, id)
    if family.parents[id].sire is some(sire) { chances[sire] += through / 2 }
    if family.parents[id].dam is some(dam) { chances[dam] += through / 2 }
    chances[id] = chance.both(through, variances[id])
  }

  chances
}
