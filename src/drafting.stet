// Decides which mob each ewe runs with, given the rams' places and the limit.
import ./chance { Percent }
import ./flock { Flock }
import ./pedigree { Id }
import ./plan { Mob, Plan }

// `from` is a ewe's own mob, and `to` is the one that she runs with, or none if she's held.
pub data Posting { ewe: Id, from: Mob, to: Mob? }

pub fn Posting.leaves(self) -> Bool { @to != some(@from) }

// Returns a posting for each active ewe, in the records' order.
pub fn draft(station: Flock, mating: Plan, limit: Percent) -> List<Posting> {
  ewes = station.listed.filter(id => station.animals[id].is_active(:ewe))
  rams = mating.rams_by_mob(station)
  unsuited = rams.map(own => over_limit(station, own, ewes, limit))
  own_mobs = mobs_of(station, mating, ewes)

  // All who stay are counted before the first of the others is drafted.
  var sizes = List<Size>.filled(rams.size, 0)
  for at, own in own_mobs {
    if not unsuited[own].has(ewes[at]) { sizes[own] += 1 }
  }

  var postings = List<Posting>()
  for at, ewe in ewes {
    from = own_mobs[at]
    var to: Mob? = from
    if unsuited[from].has(ewe) {
      to = emptiest(ewe, rams, unsuited, sizes)
      if to is some(mob) { sizes[mob] += 1 }
    }

    postings.push(Posting { ewe, from, to })
  }

  postings
}

// Returns the ewes that any of these rams is over the limit with.
fn over_limit(station: Flock, rams: [Id], ewes: [Id], limit: Percent) -> Set<Id> {
  var found = Set<Id>()
  for ram in rams {
    for at, lamb in station.kinship.lamb_inbreeding(ram, ewes) {
      if chance.is_over(lamb, limit) { found.add(ewes[at]) }
    }
  }

  found
}

// Returns each ewe's own mob.
fn mobs_of(station: Flock, mating: Plan, ewes: [Id]) -> List<Mob> {
  var by_id = List<Mob?>.filled(station.animals.size, none)
  for mob, group in mating.mobs.value {
    for ewe in group.ewes { by_id[ewe] = mob }
  }

  ewes.map(ewe => by_id[ewe] else panic("each active ewe is in a mob"))
}

// Of the mobs that have rams and suit this ewe, returns the first with the fewest ewes per ram.
fn emptiest(ewe: Id, rams: [List<Id>], unsuited: [Set<Id>], sizes: [Size]) -> Mob? {
  var best: Mob? = none
  for mob, own in rams {
    if own.is_empty() or unsuited[mob].has(ewe) { continue }
    if best is some(other) and sizes[other] * own.size <= sizes[mob] * rams[other].size { continue }
    best = mob
  }

  best
}
