// What a plan comes to for each mob, once its ewes are drafted.
import ./chance { Percent }
import ./drafting { Posting }
import ./flock { Flock }
import ./pedigree { Id }
import ./plan { MobId, Plan }
import ./ranking { Pairing }
import ./removal

pub type Outcome {
  // These two are what `mobs` was worked out from.
  pub readonly mating: Plan,
  pub readonly limit: Percent,
  pub readonly mobs: List<Tally>,
}

// One mob after drafting. Its lists are in the records' order.
pub data Tally {
  name: Text,
  rams: List<Id>,
  ewes: List<Id>,
  drafted_in: Size,
  leavers: List<Leaver>,
  // These are to be taken out of the mob's paddock. They count in nothing else here.
  removed: List<Id>,
  // This is rounded up, as it's shown. It's none if there are no rams or no ewes.
  average: Percent?,
}

// A ewe who is drafted to another mob, or is held if `to` is none. The pairing is hers with the
// worst ram of her own mob.
pub data Leaver { to: MobId?, worst_ram: Id, pairing: Pairing }

pub fn Outcome.new(station: Flock, mating: Plan, limit: Percent) -> Outcome {
  claim result.mating == mating and result.limit == limit
  claim result.mobs.size == mating.mobs.size

  // Each mob has the rams that were joined to it, and the ewes that were posted to it or from it.
  claim every mob, each in result.mobs {
    each.rams == mating.rams_by_mob(station)[mob]
      and is_tally(each, mob, drafting.draft(station, mating, limit))
  }

  claim every mob, each in result.mobs { each.removed == removal.by_mob(station, mating)[mob] }

  postings = drafting.draft(station, mating, limit)
  removed = removal.by_mob(station, mating)
  var mobs = List<Tally>()
  for mob, rams in mating.rams_by_mob(station) {
    mobs.push(tally(station, mob, mating.mobs[mob].name(), rams, postings, removed[mob]))
  }

  Outcome { mating, limit, mobs }
}

spec fn is_tally(found: Tally, mob: Int, postings: [Posting]) -> Bool {
  found.ewes == postings.filter(each => each.to == some(mob)).map(each => each.ewe)
    and are_leavers(
      found.leavers,
      postings.filter(each => each.from == mob and each.to != some(mob)),
    )
}

spec fn are_leavers(found: [Leaver], leaving: [Posting]) -> Bool {
  found.size == leaving.size and every at, each in leaving {
    found[at].pairing.ewe == each.ewe and found[at].to == each.to
  }
}

pub fn Outcome.is_for(self, mating: Plan, limit: Percent) -> Bool {
  @mating.places == mating.places and @limit == limit
}

pub fn Tally.drafted_out(self) -> Size { @leavers.count(each => each.to is not none) }

pub fn Tally.held(self) -> Size { @leavers.count(each => each.to is none) }

fn tally(
  station: Flock,
  mob: MobId,
  name: Str,
  rams: [Id],
  postings: [Posting],
  removed: [Id],
) -> Tally {
  claim result.rams == rams and result.removed == removed and is_tally(result, mob, postings)

  running = postings.filter(each => each.to == some(mob))
  ewes = running.map(each => each.ewe)
  Tally {
    name,
    rams: copy rams,
    drafted_in: running.count(each => each.leaves()),
    leavers: leavers(station, rams, postings.filter(each => each.from == mob and each.leaves())),
    removed: copy removed,
    average: average(station, rams, ewes),
    ewes,
  }
}

// Of two rams who are equally bad for a ewe, the first is taken as her worst.
fn leavers(station: Flock, rams: [Id], leaving: [Posting]) -> List<Leaver> {
  claim are_leavers(result, leaving)

  ewes = leaving.map(each => each.ewe)
  var found = leaving.map(each => {
    Leaver { to: each.to, worst_ram: rams[0], pairing: Pairing { ewe: each.ewe, inbreeding: 0 } }
  })

  for ram in rams {
    for at, lamb in station.kinship.lamb_inbreeding(ram, ewes) {
      edit leaver = found[at]
      if lamb > leaver.pairing.inbreeding {
        (leaver.worst_ram, leaver.pairing.inbreeding) = (ram, lamb)
      }
    }
  }

  found
}

fn average(station: Flock, rams: [Id], ewes: [Id]) -> Percent? {
  if rams.is_empty() or ewes.is_empty() { return none }
  total = rams.sum(ram => station.kinship.lamb_inbreeding(ram, ewes).sum(lamb => i128(lamb)))
  chance.average_percent(total, rams.size * ewes.size)
}
