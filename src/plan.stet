// Which rams the manager has joined to which mobs.
import ./flock { Flock }
import ./mobs { Mob }
import ./pedigree { Id }

// A mob's position among a plan's mobs.
pub type MobId = Size

// The mob of each ram that's placed. Any other ram is free. A key has one value, so no ram can be
// in two mobs.
pub type Places = Map<Id, MobId>

pub type Plan { pub readonly mobs: Frozen<List<Mob>>, pub readonly places: Places = Map() }
  claim every _, mob in @places { mob < @mobs.size }

// Returns a plan in which every ram is free.
pub fn Plan.new(station: Flock) -> Plan { Plan { mobs: Frozen.of(mobs.of(station)) } }

// A ram who was in another mob leaves it.
pub fn Plan.join(edit self, ram: Id, mob: MobId) {
  require mob < @mobs.size

  claim @mobs == old @mobs
  claim every other: Id {
    @places.get(other) == if other == ram { some(mob) } else { (old @places).get(other) }
  }

  @places[ram] = mob
}

pub fn Plan.join_or_free(edit self, ram: Id, mob: MobId) {
  claim @places.get(ram) == if (old @places).get(ram) == some(mob) { none } else { some(mob) }
  claim every other: Id {
    other == ram or @places.get(other) == (old @places).get(other)
  }

  if @places.get(ram) == some(mob) { @places.swap_remove(ram) } else { @join(ram, mob) }
}

// Returns each mob's rams, in the records' order.
pub fn Plan.rams_by_mob(self, station: Flock) -> List<List<Id>> {
  claim result.size == @mobs.size
  claim every ram, mob in @places { result[mob].has(ram) }
  claim every mob, rams in result {
    every ram in rams { @places.get(ram) == some(mob) }
  }

  placed = @places.keys().sorted_by(ram => station.animals[ram].line)
  List.filled_by(@mobs.size, mob => placed.filter(ram => @places.get(ram) == some(mob)))
}
