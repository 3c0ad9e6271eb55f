// Explains a pairing, by the shared ancestors that cause its inbreeding.
import graph
import ./chance { Chance, certain }
import ./halving
import ./kinship { Kinship, with_itself }
import ./pedigree { Id, Pedigree }
import ./textbook { descends, is_shallow }
import ./tracing { all_have_places, pairs_worth, partners_worth, worth }

// The part of a lamb's inbreeding that comes from one ancestor.
pub data Share { ancestor: Id, inbreeding: Chance }

// Each line begins with the ram or the ewe, and goes from lamb to parent as far as an ancestor.
pub data Lines { from_ram: List<Id>, from_ewe: List<Id> }

// Returns the ancestors that a pairing's inbreeding comes from, with the largest share first.
//
// A gene of the ram's and one of the ewe's are traced back until they meet in one animal. That
// gives the shares of Wright's method without listing its paths, of which there can be billions. So
// half siblings owe it all to their sire, and none to the sire's own parents.
pub fn shares(kinship: Kinship, ram: Id, ewe: Id) -> List<Share> {
  spec family = kinship.pedigree
  spec is_exact = is_shallow(family, ram) and is_shallow(family, ewe)

  // Each is an ancestor of both, or one of the pair and an ancestor of the other, and is there
  // once.
  claim every share in result { are_behind(family, ram, ewe, share.ancestor, share.ancestor) }

  claim result.all_distinct(share => share.ancestor)
  claim every at in 1..result.size { result[at - 1].inbreeding >= result[at].inbreeding }

  // For up to 30 generations, they account for all of the lamb's inbreeding, to the last unit.
  claim if is_exact {
    result.sum(share => share.inbreeding) == textbook.kinship(family, ram, ewe)
  }

  // Moving the later gene first means that the two can't pass each other unnoticed.
  var pairs: Pairs = List.filled(max(ram, ewe) + 1, Map()), found = List<Share>()
  proof {
    tracing.none_are_worth_nothing(family, pairs, pairs.size)
    halving.certain_halves()
  }

  add_pair(edit pairs, ram, ewe, certain, proof_only(family))
  for later in reverse 0..max(ram, ewe) + 1 {
    invariant pairs.size == max(ram, ewe) + 1 and are_traced(family, ram, ewe, pairs, later)
    invariant every share in found {
      share.ancestor >= later and are_behind(family, ram, ewe, share.ancestor, share.ancestor)
    }

    invariant found.all_distinct(share => share.ancestor)
    invariant if is_exact {
      all_have_places(family, pairs)
        and pairs_worth(family, pairs, pairs.size) + certain * found.sum(share => share.inbreeding)
          == certain * textbook.kinship(family, ram, ewe)
    }

    if pairs[later].is_empty() { continue }
    spec before = pairs
    var partners = replace(edit pairs[later], Map())
    proof tracing.one_changes(family, before, pairs, later, pairs.size)
    if partners.swap_remove(later) is some(there) {
      proof if is_exact { tracing.meet(family, later, there) }
      inbreeding = chance.both(there, with_itself(kinship.inbreeding[later]))
      found.push(Share { ancestor: later, inbreeding })
    }

    trace_back(edit pairs, kinship.pedigree, later, partners, proof_only(ram), proof_only(ewe))
  }

  proof tracing.none_are_worth_nothing(family, pairs, pairs.size)
  found.sorted_by(share => -share.inbreeding)
}

// `pairs[later][earlier]` is the chance that the two genes were in those two animals.
type Pairs = List<Map<Id, Chance>>

// Moves the gene that's in `later` to each of its parents, wherever the other gene is.
fn trace_back(
  edit pairs: Pairs,
  family: Pedigree,
  later: Id,
  partners: Map<Id, Chance>,
  ram: ProofOnly<Id>,
  ewe: ProofOnly<Id>,
) {
  spec is_exact = all_have_places(family, old pairs)
    and every earlier, there in partners { tracing.has_places(family, later, earlier, there) }

  proved require later < pairs.size and are_traced(family, ram, ewe, pairs, later)
  proved require every earlier, _ in partners {
    earlier < later and are_behind(family, ram, ewe, later, earlier)
  }

  claim pairs.size == old pairs.size and are_traced(family, ram, ewe, pairs, later)
  claim if is_exact {
    all_have_places(family, pairs)
      and pairs_worth(family, pairs, pairs.size)
        == pairs_worth(family, old pairs, pairs.size)
          + partners_worth(family, later, partners.entry_list())
  }

  parents = family.parents[later]
  proof {
    textbook.line_goes_on(family, ram, later)
    textbook.line_goes_on(family, ewe, later)
  }

  for at in 0..partners.size {
    invariant pairs.size == old pairs.size and are_traced(family, ram, ewe, pairs, later)
    invariant if is_exact {
      pairs_worth(family, pairs, pairs.size)
        == pairs_worth(family, old pairs, pairs.size)
          + partners_worth(family, later, partners.entry_list()[..at])
    }

    (earlier, there) = (partners.key_at(at), partners.value_at(at))
    proof if is_exact { tracing.step_back(family, later, earlier, there) }
    if parents.sire is some(sire) {
      add_pair(edit pairs, sire, earlier, there / 2, proof_only(family))
    }

    if parents.dam is some(dam) {
      add_pair(edit pairs, dam, earlier, there / 2, proof_only(family))
    }
  }
}

fn add_pair(edit pairs: Pairs, a: Id, b: Id, there: Chance, family: ProofOnly<Pedigree>) {
  require max(a, b) < pairs.size

  claim pairs_worth(family, pairs, pairs.size)
    == pairs_worth(family, old pairs, pairs.size) + worth(family, a, b, there)
  claim if all_have_places(family, old pairs) and tracing.has_places(family, a, b, there) {
    all_have_places(family, pairs)
  }

  (later, earlier) = (max(a, b), min(a, b))
  spec before = pairs
  spec was = pairs[later].get(earlier) else 0
  pairs[later].get_or_insert(earlier, 0) += there
  proof {
    tracing.one_changes(family, before, pairs, later, pairs.size)
    prove worth(family, later, earlier, was + there)
      == worth(family, later, earlier, was) + worth(family, a, b, there)
    if tracing.has_places(family, a, b, was) and tracing.has_places(family, a, b, there) {
      halving.sum_halves(
        was,
        there,
        1 + textbook.generations(family, a) + textbook.generations(family, b),
      )
    }
  }
}

// The ram descends from one of these two animals, and the ewe from the other.
pub spec fn are_behind(family: Pedigree, ram: Int, ewe: Int, a: Int, b: Int) -> Bool {
  (descends(family, ram, a) and descends(family, ewe, b))
    or (descends(family, ram, b) and descends(family, ewe, a))
}

// The genes have been traced to animals that come before `edge`.
spec fn are_traced(family: Pedigree, ram: Int, ewe: Int, pairs: Pairs, edge: Int) -> Bool {
  every later, partners in pairs {
    every earlier, _ in partners {
      earlier <= later < edge and are_behind(family, ram, ewe, later, earlier)
    }
  }
}

// Returns the shortest two lines that meet at this ancestor and nowhere before. It has to be one of
// the pairing's `shares`.
//
// The shortest line on each side wouldn't do, since both might pass through a closer ancestor. So
// this finds the cheapest flow of two units, in which only one can pass through an animal.
pub fn closest_lines(pedigree: Pedigree, ram: Id, ewe: Id, ancestor: Id) -> Lines {
  animals = graph
    .reachable([ram, ewe], id => {
      pedigree.parents[id].known().filter(parent => parent >= ancestor)
    })
    .keys()

  // An animal's lines arrive at one node, and leave by the next.
  nodes = Map.of_pairs(List.filled_by(animals.size, at => (animals[at], 2 * at)))
  source = 2 * animals.size
  var edges: List<(Int, Int)> = [(source, node(nodes, ram)), (source, node(nodes, ewe))]
  for id, arrival in nodes {
    edges.push((arrival, arrival + 1))
    for parent in pedigree.parents[id].known() {
      if nodes.get(parent) is some(above) { edges.push((arrival + 1, above)) }
    }
  }

  network = graph.Network.from_edges(source + 1, edges) else panic("every edge joins two nodes")
  ones = List.filled(edges.size, u32(1))
  flow = network.min_cost_flow(source, node(nodes, ancestor), ones, ones, 2)

  var parent_in_line = Map<Id, Id>()
  for edge, (from, to) in edges {
    is_to_parent = from % 2 == 1
    if is_to_parent and flow.edge_flows[edge] > 0 {
      parent_in_line[animals[from / 2]] = animals[to / 2]
    }
  }

  Lines {
    from_ram: follow(parent_in_line, ram, ancestor),
    from_ewe: follow(parent_in_line, ewe, ancestor),
  }
}

fn node(nodes: Map<Id, Int>, id: Id) -> Int {
  nodes.get(id) else panic("the pair and their ancestors have nodes")
}

fn follow(parent_in_line: Map<Id, Id>, start: Id, ancestor: Id) -> List<Id> {
  var line: List<Id> = [start], at = start
  while at != ancestor {
    at = parent_in_line.get(at) else panic("two separate lines reach an ancestor with a share")
    line.push(at)
  }

  line
}
