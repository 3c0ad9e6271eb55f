// Decides which mob each ewe runs with, given the rams' places and the limit.
import ./chance { Percent, certain }
import ./flock { Flock }
import ./pedigree { Id }
import ./plan { MobId, Plan }
import ./textbook { is_shallow }

// `from` is a ewe's own mob, and `to` is the one that she runs with, or none if she's held.
pub data Posting { ewe: Id, from: MobId, to: MobId? }

pub fn Posting.leaves(self) -> Bool { @to != some(@from) }

// Returns a posting for each active ewe, in the records' order.
pub fn draft(station: Flock, mating: Plan, limit: Percent) -> List<Posting> {
  // Every active ewe has one posting, so she's in one mob or is held, and no other animal has any.
  claim result.size == active_ewes(station).size
  claim every at, each in result { each.ewe == active_ewes(station)[at] }
  claim every each in result {
    each.from < mating.mobs.size and mating.mobs[each.from].ewes.has(each.ewe)
  }

  // No ewe runs with a ram who is over the limit with her.
  claim every each in result {
    every ram, mob in mating.places {
      if each.to == some(mob) { can_be_within(station, ram, each.ewe, limit) }
    }
  }

  claim every each in result {
    if each.to is some(mob) { mob < mating.mobs.size }
  }

  // A ewe leaves only if a ram of her own mob is over the limit with her.
  claim every each in result {
    each.to == some(each.from) or has_ram_over(station, mating, each.from, each.ewe, limit)
  }

  // A ewe is held only if each mob with rams has one who is over the limit with her.
  claim every each in result {
    if each.to is none {
      every _, mob in mating.places { has_ram_over(station, mating, mob, each.ewe, limit) }
    }
  }

  // No ewe is drafted to a mob that has no ram.
  claim every each in result {
    if each.to is some(mob) and mob != each.from {
      any _, his_mob in mating.places { his_mob == mob }
    }
  }

  ewes = active_ewes(station)
  rams = mating.rams_by_mob(station)
  unsuited = rams.map(own => over_limit(station, own, ewes, limit))
  post(ewes, mobs_of(station, mating, ewes), rams, unsuited)
}

// Within 30 generations, just one of these two holds, as the textbook's figure decides. Beyond
// that, figures are rounded, and these say nothing.
spec fn can_be_within(station: Flock, ram: Int, ewe: Int, limit: Percent) -> Bool {
  family = station.kinship.pedigree
  if is_shallow(family, ram) and is_shallow(family, ewe) {
    textbook.kinship(family, ram, ewe) * 100_000 <= limit.units * certain
  }
}

spec fn can_be_over(station: Flock, ram: Int, ewe: Int, limit: Percent) -> Bool {
  family = station.kinship.pedigree
  if is_shallow(family, ram) and is_shallow(family, ewe) {
    textbook.kinship(family, ram, ewe) * 100_000 > limit.units * certain
  }
}

spec fn has_ram_over(station: Flock, mating: Plan, mob: Int, ewe: Int, limit: Percent) -> Bool {
  any ram, his_mob in mating.places { his_mob == mob and can_be_over(station, ram, ewe, limit) }
}

// Posts each ewe who can't stay to the emptiest mob that suits her, or holds her, and then sends
// lone ewes with the others. `unsuited` has the ewes that each mob doesn't suit.
fn post(ewes: [Id], own_mobs: [MobId], rams: [List<Id>], unsuited: [Set<Id>]) -> List<Posting> {
  proved require own_mobs.size == ewes.size and unsuited.size == rams.size
  proved require every own in own_mobs { own < rams.size }

  claim result.size == ewes.size
  claim every at, each in result {
    each.ewe == ewes[at] and each.from == own_mobs[at] and is_allowed(each, rams, unsuited)
  }

  // All who stay are counted before the first of the others is drafted.
  var sizes = List<Size>.filled(rams.size, 0)
  for at, own in own_mobs {
    if not unsuited[own].has(ewes[at]) { sizes[own] += 1 }
  }

  var postings = List<Posting>()
  for at, ewe in ewes {
    from = own_mobs[at]
    var to: MobId? = from
    if unsuited[from].has(ewe) {
      to = emptiest(ewe, rams, unsuited, sizes)
      if to is some(mob) { sizes[mob] += 1 }
    }

    postings.push(Posting { ewe, from, to })
  }

  send_lone_ewes_with_others(postings, unsuited)
}

// Of the mobs that have rams and suit this ewe, returns the first with the fewest ewes per ram.
fn emptiest(ewe: Id, rams: [List<Id>], unsuited: [Set<Id>], sizes: [Size]) -> MobId? {
  proved require unsuited.size == rams.size and sizes.size == rams.size

  claim if result is some(mob) {
    mob < rams.size and not rams[mob].is_empty() and not unsuited[mob].has(ewe)
  } else {
    every mob, own in rams { own.is_empty() or unsuited[mob].has(ewe) }
  }

  var best: MobId? = none
  for mob, own in rams {
    if own.is_empty() or unsuited[mob].has(ewe) { continue }
    if best is some(other) and sizes[other] * own.size <= sizes[mob] * rams[other].size { continue }
    best = mob
  }

  best
}

spec fn is_allowed(posting: Posting, rams: [List<Id>], unsuited: [Set<Id>]) -> Bool {
  if not unsuited[posting.from].has(posting.ewe) { return posting.to == some(posting.from) }
  if posting.to is some(mob) {
    mob < rams.size and rams[mob].size > 0 and not unsuited[mob].has(posting.ewe)
  } else {
    every mob, own in rams { own.size == 0 or unsuited[mob].has(posting.ewe) }
  }
}

// A lot is the ewes drafted from one mob to one other. This has the size of each lot that leaves
// one mob, by where it goes.
type Lots = Map<MobId, Int>

// The lots are counted once, so a ewe who joins one doesn't change where another goes.
fn send_lone_ewes_with_others(postings: [Posting], unsuited: [Set<Id>]) -> List<Posting> {
  claim result.size == postings.size
  claim every at, each in result {
    each.ewe == postings[at].ewe and each.from == postings[at].from
  }

  // Only a ewe who would have gone alone changes where she goes, so the same ewes stay or are held.
  claim every at, each in result {
    each.to == postings[at].to or goes_alone(postings, postings[at])
  }

  // She goes with others from her own mob, and to a mob that suits her.
  claim every at, each in result {
    each.to == postings[at].to
      or (each.to is some(mob) and can_join(postings, postings[at], mob, unsuited))
  }

  // If she can join any lot, she joins the first of the largest that she can.
  claim every at, each in postings {
    every other in 0..unsuited.size {
      if goes_alone(postings, each) and can_join(postings, each, other, unsuited) {
        result[at].to is some(mob)
          and comes_first(
            lot_size(postings, each.from, mob),
            mob,
            lot_size(postings, each.from, other),
            other,
          )
      }
    }
  }

  // It adds no trip, since each ewe goes where one of her mob was going already.
  claim every each in result {
    any other in postings { other.from == each.from and other.to == each.to }
  }

  lots = lots_by_mob(postings, unsuited.size)
  postings.map(each => {
    is_alone = each.to is some(mob) and lots[each.from].get(mob) == some(1)
    if not is_alone { return each }
    Posting { ..each, to: largest_lot(each.ewe, lots[each.from], unsuited) else each.to }
  })
}

spec fn lot_size(postings: [Posting], from: Int, to: Int) -> Int {
  postings.count(each => each.from == from and each.to == some(to) and to != from)
}

spec fn goes_alone(postings: [Posting], hers: Posting) -> Bool {
  hers.to is some(mob) and lot_size(postings, hers.from, mob) == 1
}

spec fn can_join(postings: [Posting], hers: Posting, mob: Int, unsuited: [Set<Id>]) -> Bool {
  lot_size(postings, hers.from, mob) >= 2
    and 0 <= mob < unsuited.size
    and not unsuited[mob].has(hers.ewe)
}

spec fn comes_first(size: Int, mob: Int, other_size: Int, other: Int) -> Bool {
  size > other_size or (size == other_size and mob <= other)
}

fn lots_by_mob(postings: [Posting], mobs: Size) -> List<Lots> {
  claim result.size == mobs
  claim every from, own in result {
    every to: MobId { (own.get(to) else 0) == lot_size(postings, from, to) }
  }

  var lots = List<Lots>.filled(mobs, Map())
  for each in postings {
    if each.to is some(mob) and mob != each.from { lots[each.from].increment(mob) }
  }

  lots
}

// Of the lots of two or more whose mobs suit this ewe, returns where the largest goes. Ties go by
// mob order.
fn largest_lot(ewe: Id, lots: Lots, unsuited: [Set<Id>]) -> MobId? {
  claim if result is some(mob) {
    (lots.get(mob) else 0) >= 2 and mob < unsuited.size and not unsuited[mob].has(ewe)
  }

  claim every other, size in lots {
    if size >= 2 and other < unsuited.size and not unsuited[other].has(ewe) {
      result is some(mob) and comes_first(lots.get(mob) else 0, mob, size, other)
    }
  }

  var best: MobId? = none, most = 0
  for mob, size in lots {
    invariant if best is some(chosen) { lots.get(chosen) == some(most) }

    if size < 2 or unsuited[mob].has(ewe) { continue }
    if best is some(other) and (size < most or (size == most and other < mob)) { continue }
    (best, most) = (mob, size)
  }

  best
}

fn active_ewes(station: Flock) -> List<Id> {
  claim result.all_distinct(id => id)
  claim every id in result { id < station.animals.size }
  claim every id, animal in station.animals {
    result.has(id) == (animal.sex is :ewe and animal.status is :active)
  }

  station.listed.filter(id => station.animals[id].is_active(:ewe))
}

// Returns the ewes that any of these rams is over the limit with.
fn over_limit(station: Flock, rams: [Id], ewes: [Id], limit: Percent) -> Set<Id> {
  claim every ewe in result {
    any ram in rams { can_be_over(station, ram, ewe, limit) }
  }

  claim every ram in rams {
    every ewe in ewes { result.has(ewe) or can_be_within(station, ram, ewe, limit) }
  }

  var found = Set<Id>()
  for ram in rams {
    for at, lamb in station.kinship.lamb_inbreeding(ram, ewes) {
      if chance.is_over(lamb, limit) { found.add(ewes[at]) }
    }
  }

  found
}

// Returns each ewe's own mob.
fn mobs_of(station: Flock, mating: Plan, ewes: [Id]) -> List<MobId> {
  claim result.size == ewes.size
  claim every at, mob in result {
    mob < mating.mobs.size and mating.mobs[mob].ewes.has(ewes[at])
  }

  var by_id = List<MobId?>.filled(station.animals.size, none)
  for mob, each in mating.mobs.value {
    for ewe in each.ewes { by_id[ewe] = mob }
  }

  ewes.map(ewe => by_id[ewe] else panic("each active ewe is in a mob"))
}
