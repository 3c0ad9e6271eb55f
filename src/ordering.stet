// Chooses the order in which animals go into a pedigree.
import graph
import ./pedigree { Parents }

// Orders the animals by how many generations descend from them, with the most first. Any order with
// parents first would be right. This one is fast, since most lambs never breed, and with those at
// the end, a pass over the pedigree can stop early.
//
// An animal is known here by its position in `links`. Fails with `graph.Cycle` if one is its own
// ancestor.
pub fn parents_first(links: [Parents]) -> List<Size> {
  claim if succeeds { is_ordering(result, links.size) }

  descent = graph.Graph.of(links, (edges, parents) => {
    for parent in parents.known() { edges.add(parent) }
  })

  order = descent.reverse_toposort()
  var generations_below = List.filled(order.size, 0)
  for _, lamb in reverse order {
    for parent in links[lamb].known() {
      generations_below[parent] = max(generations_below[parent], generations_below[lamb] + 1)
    }
  }

  List<Size>.filled_by(order.size, number => number).sorted_by(number => -generations_below[number])
}

// Each number below `size` is there once.
pub spec fn is_ordering(numbers: [Size], size: Int) -> Bool {
  numbers.size == size
    and (every number in numbers { number < size })
    and (every number in 0..size { numbers.has(number) })
    and numbers.all_distinct(number => number)
}
