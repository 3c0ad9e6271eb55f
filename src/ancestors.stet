// Explains a pairing, by the shared ancestors that cause its inbreeding.
import graph
import ./chance { Chance, certain }
import ./kinship { Kinship, with_itself }
import ./pedigree { Id, Pedigree }

// The part of a lamb's inbreeding that comes from one ancestor.
pub data Share { ancestor: Id, inbreeding: Chance }

// Each line begins with the ram or the ewe, and goes from lamb to parent as far as an ancestor.
pub data Lines { from_ram: List<Id>, from_ewe: List<Id> }

// Returns the ancestors that a pairing's inbreeding comes from, with the largest share first.
//
// A gene of the ram's and one of the ewe's are traced back until they meet in one animal. That
// gives the shares of Wright's method without listing its paths, of which there can be billions. So
// half siblings owe it all to their sire, and none to the sire's own parents.
pub fn shares(kinship: Kinship, ram: Id, ewe: Id) -> List<Share> {
  // `pairs[later][earlier]` is the chance that the two genes were in those two animals. Moving the
  // later one first means that the genes can't pass each other unnoticed.
  var pairs = List.filled(max(ram, ewe) + 1, Map<Id, Chance>()), found = List<Share>()
  pairs[max(ram, ewe)][min(ram, ewe)] = certain
  for later in reverse 0..pairs.size {
    if pairs[later].is_empty() { continue }
    parents = kinship.pedigree.parents[later].known()
    partners = replace(edit pairs[later], Map())
    for earlier, there in partners {
      if earlier == later {
        inbreeding = chance.both(there, with_itself(kinship.inbreeding[later]))
        found.push(Share { ancestor: later, inbreeding })
        continue
      }

      for parent in parents {
        pairs[max(parent, earlier)].get_or_insert(min(parent, earlier), 0) += there / 2
      }
    }
  }

  found.sorted_by(share => -share.inbreeding)
}

// Returns the shortest two lines that meet at this ancestor and nowhere before. It has to be one of
// the pairing's `shares`.
//
// The shortest line on each side wouldn't do, since both might pass through a closer ancestor. So
// this finds the cheapest flow of two units, in which only one can pass through an animal.
pub fn closest_lines(pedigree: Pedigree, ram: Id, ewe: Id, ancestor: Id) -> Lines {
  animals = graph
    .reachable([ram, ewe], id => {
      pedigree.parents[id].known().filter(parent => parent >= ancestor)
    })
    .keys()

  // An animal's lines arrive at one node, and leave by the next.
  nodes = Map.of_pairs(List.filled_by(animals.size, at => (animals[at], 2 * at)))
  source = 2 * animals.size
  var edges: List<(Int, Int)> = [(source, node(nodes, ram)), (source, node(nodes, ewe))]
  for id, arrival in nodes {
    edges.push((arrival, arrival + 1))
    for parent in pedigree.parents[id].known() {
      if nodes.get(parent) is some(above) { edges.push((arrival + 1, above)) }
    }
  }

  network = graph.Network.from_edges(source + 1, edges) else panic("every edge joins two nodes")
  ones = List.filled(edges.size, u32(1))
  flow = network.min_cost_flow(source, node(nodes, ancestor), ones, ones, 2)

  var parent_in_line = Map<Id, Id>()
  for edge, (from, to) in edges {
    is_to_parent = from % 2 == 1
    if is_to_parent and flow.edge_flows[edge] > 0 {
      parent_in_line[animals[from / 2]] = animals[to / 2]
    }
  }

  Lines {
    from_ram: follow(parent_in_line, ram, ancestor),
    from_ewe: follow(parent_in_line, ewe, ancestor),
  }
}

fn node(nodes: Map<Id, Int>, id: Id) -> Int {
  nodes.get(id) else panic("the pair and their ancestors have nodes")
}

fn follow(parent_in_line: Map<Id, Id>, start: Id, ancestor: Id) -> List<Id> {
  var line: List<Id> = [start], at = start
  while at != ancestor {
    at = parent_in_line.get(at) else panic("two separate lines reach an ancestor with a share")
    line.push(at)
  }

  line
}
