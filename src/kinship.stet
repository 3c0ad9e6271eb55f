// How closely animals are related. The kinship of two animals is the chance that a gene picked from
// each is a copy of the same ancestral gene, which is also the inbreeding that their lamb would
// have.
//
// A table of every pair would be too large for a station's records. So this uses Colleau's method
// (2002), which finds one animal's kinship with all the others in two passes over the pedigree.
import ./chance { Chance, certain }
import ./pedigree { Id, Pedigree }

pub type Kinship {
  pub readonly pedigree: Pedigree,
  // Each animal's own inbreeding.
  pub readonly inbreeding: List<Chance>,
  // The part of each animal's kinship with itself that its known parents don't explain. Geneticists
  // call twice this its Mendelian sampling variance.
  variances: List<Chance>,
}

pub fn Kinship.new(take pedigree: Pedigree) -> Kinship {
  claim result.pedigree == pedigree

  size = pedigree.parents.size
  var matings = List.filled(size, List<(Id, Id)>())
  for lamb, parents in pedigree.parents {
    if parents.sire is some(sire) and parents.dam is some(dam) { matings[sire].push((dam, lamb)) }
  }

  // An animal's inbreeding is filled in at its sire's turn, so it's there before anything needs it.
  var kinship = Kinship { pedigree, inbreeding: List.filled(size, 0), variances: [] }
  for id in 0..size {
    kinship.variances.push(kinship.variance(id))
    last_dam = matings[id].map(((dam, _)) => dam).max() else continue
    with_sire = kinship.with_first(last_dam + 1, id)
    for (dam, lamb) in matings[id] { kinship.inbreeding[lamb] = with_sire[dam] }
  }

  kinship
}

// Returns the inbreeding of the lamb that this ram would have with each of these ewes.
pub fn Kinship.lamb_inbreeding(self, ram: Id, ewes: [Id]) -> List<Chance> {
  claim result.size == ewes.size

  last_ewe = ewes.max() else return []
  with_ram = @with_first(last_ewe + 1, ram)
  ewes.map(ewe => with_ram[ewe])
}

// The chance that two genes picked from one animal are copies of the same ancestral gene.
pub fn Kinship.with_itself(self, id: Id) -> Chance { (certain + @inbreeding[id]) / 2 }

fn Kinship.variance(self, id: Id) -> Chance {
  certain / 2 - @pedigree.parents[id].known().sum(parent => @with_itself(parent)) / 4
}

// Returns an animal's kinship with each of the first `count` in the pedigree.
fn Kinship.with_first(self, count: Size, animal: Id) -> List<Chance> {
  // Going up, find the chance that a gene of the animal's came down through each ancestor.
  var chances = List<Chance>.filled(max(count, animal + 1), 0)
  chances[animal] = certain
  for id in reverse 0..=animal {
    through = chances[id]
    if through == 0 { continue }
    if @pedigree.parents[id].sire is some(sire) { chances[sire] += through / 2 }
    if @pedigree.parents[id].dam is some(dam) { chances[dam] += through / 2 }
    chances[id] = chance.both(through, @variances[id])
  }

  // Going down, each animal adds half of each parent's kinship to that part of its own.
  chances.truncate(count)
  for id, parents in @pedigree.parents[..count] {
    from_sire = if parents.sire is some(sire) { chances[sire] } else { 0 }
    from_dam = if parents.dam is some(dam) { chances[dam] } else { 0 }

    // After hundreds of inbred generations, rounding can overshoot a chance that's all but certain.
    chances[id] = min(chances[id] + (from_sire + from_dam) / 2, certain)
  }

  chances
}
