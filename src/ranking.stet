// Ranks the available rams for a group of ewes.
import ./chance { Chance, Percent, certain }
import ./flock { Flock }
import ./pedigree { Id }
import ./records { Animal }

// How one ram would do with the whole group.
pub data Candidate {
  ram: Id,
  // The exact sum of his lambs' inbreeding, which the rams are ordered by.
  total: i128,
  // This is rounded up, as it's shown.
  average: Percent,
  worst: Chance,
  ewes_over_limit: Size,
}

pub data Pairing { ewe: Id, inbreeding: Chance }

pub fn Candidate.is_flagged(self) -> Bool { @ewes_over_limit > 0 }

// Returns the available rams, with the lowest average first. A flagged ram keeps his place. Ties go
// by the worst pairing, and then by the file's order.
pub fn rank(station: Flock, ewes: [Id], limit: Percent) -> List<Candidate> {
  require ewes.size > 0

  // Every active ram is there once, and no other animal is.
  claim every id, animal in station.animals {
    result.count(each => each.ram == id) == if is_available(animal) { 1 } else { 0 }
  }

  // The order is that of the true averages. Every ram has the same ewes, so that's the order of the
  // sums of their lambs' inbreeding.
  claim every at in 1..result.size {
    station.kinship.lamb_inbreeding(result[at - 1].ram, ewes).sum()
      <= station.kinship.lamb_inbreeding(result[at].ram, ewes).sum()
  }

  // Of two rams with the same true average, the one whose worst pairing is lower comes first. If
  // that's the same too, the one on the earlier line of the file does.
  claim every later in 0..result.size {
    every earlier in 0..later { breaks_tie(station, result[earlier], result[later]) }
  }

  // Each ram is judged on his own lambs with these ewes.
  claim every each in result {
    is_summary(each, station.kinship.lamb_inbreeding(each.ram, ewes), limit)
  }

  var candidates = List<Candidate>()
  for ram, animal in station.animals {
    invariant every id, other in station.animals {
      candidates.count(each => each.ram == id)
        == if id < ram and is_available(other) { 1 } else { 0 }
    }

    if animal.is_active(:ram) {
      candidates.push(summarize(ram, station.kinship.lamb_inbreeding(ram, ewes), limit))
    }
  }

  candidates.sort_by(each => (each.total, each.worst, station.animals[each.ram].line))
  candidates
}

spec fn is_available(animal: Animal) -> Bool { animal.sex is :ram and animal.status is :active }

spec fn breaks_tie(station: Flock, first: Candidate, second: Candidate) -> Bool {
  if first.total != second.total { return true }
  if first.worst != second.worst { return first.worst < second.worst }
  station.animals.get(first.ram) is some(one)
    and station.animals.get(second.ram) is some(other)
    and one.line <= other.line
}

spec fn is_summary(candidate: Candidate, lambs: [Chance], limit: Percent) -> Bool {
  candidate.is_flagged() == (any lamb in lambs { lamb * 100_000 > limit.units * certain })
    and candidate.ewes_over_limit == lambs.count(lamb => lamb * 100_000 > limit.units * certain)
    and lambs.has(candidate.worst)
    and (every lamb in lambs { lamb <= candidate.worst })
    and candidate.total == lambs.sum()
    and is_average_rounded_up(candidate.average, lambs)
}

// What's shown is never below the true average, and a thousandth less would be.
spec fn is_average_rounded_up(shown: Percent, lambs: [Chance]) -> Bool {
  (shown.units - 1) * certain * lambs.size < lambs.sum() * 100_000
    and lambs.sum() * 100_000 <= shown.units * certain * lambs.size
}

fn summarize(ram: Id, lambs: [Chance], limit: Percent) -> Candidate {
  require lambs.size > 0

  claim result.ram == ram and is_summary(result, lambs, limit)

  // The manager is never shown a figure above his limit for a ram who has no flag.
  claim if not result.is_flagged() {
    chance.percent(result.worst) <= limit and every lamb in lambs { chance.percent(lamb) <= limit }
  }

  total = lambs.sum(lamb => i128(lamb))
  Candidate {
    ram,
    total,
    average: chance.average_percent(total, lambs.size),
    worst: lambs.max() else panic("there's a lamb"),
    ewes_over_limit: lambs.count(lamb => chance.is_over(lamb, limit)),
  }
}

// Returns one ram's pairings with the group, with the worst first.
pub fn pairings(station: Flock, ram: Id, ewes: [Id]) -> List<Pairing> {
  // Each ewe is shown with the figure that the ram was ranked on.
  claim result.size == ewes.size
  claim every at, ewe in ewes {
    result.has(Pairing { ewe, inbreeding: station.kinship.lamb_inbreeding(ram, ewes)[at] })
  }

  claim every at in 1..result.size { result[at - 1].inbreeding >= result[at].inbreeding }

  lambs = station.kinship.lamb_inbreeding(ram, ewes)
  List
    .filled_by(ewes.size, at => Pairing { ewe: ewes[at], inbreeding: lambs[at] })
    .sorted_by(each => -each.inbreeding)
}
