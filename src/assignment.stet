// Chooses among pairs that compete for the same receipts and charges.
import graph

pub data Pair { receipt: Size, charge: Size, cost: u32 = 0 }

// Returns as many pairs as possible that share no receipt or charge, and of those the cheapest.
// Taking the best pair first would do worse: it can use up the only charge that fits another
// receipt.
pub fn best(pairs: [Pair]) -> List<Pair> {
  claim every pair in result { pairs.has(pair) }

  // Solving each group of rivals by itself keeps the time in step with the size of the lists.
  var rivals = graph.UnionFind.new()
  for pair in pairs { _ = rivals.union(receipt_node(pair), charge_node(pair)) }

  var groups = Map<Size, List<Pair>>(), chosen = List<Pair>()
  for pair in pairs {
    invariant every _, group in groups {
      every member in group { pairs.has(member) }
    }

    groups.get_or_insert(rivals.find(receipt_node(pair)), []).push(pair)
  }

  for _, group in groups { chosen.append(cheapest_flow(group)) }
  chosen
}

fn receipt_node(pair: Pair) -> Size { 2 * pair.receipt }
fn charge_node(pair: Pair) -> Size { 2 * pair.charge + 1 }

const source = 0
const sink = 1

// One unit can flow from the source to each receipt, along a pair, and from each charge to the
// sink.
fn cheapest_flow(pairs: [Pair]) -> List<Pair> {
  claim every pair in result { pairs.has(pair) }

  var numbers = Map<Size, Int>(), ends = List<(Int, Int)>(), edges = List<(Int, Int)>()
  for pair in pairs {
    for node in [receipt_node(pair), charge_node(pair)] {
      if numbers.has(node) { continue }
      number = numbers.size + 2
      numbers[node] = number
      ends.push(if node == receipt_node(pair) { (source, number) } else { (number, sink) })
    }

    edges.push((numbers[receipt_node(pair)], numbers[charge_node(pair)]))
  }

  network = graph.Network.from_edges(numbers.size + 2, edges + ends)
    else panic("there are fewer than 2^30 pairs")
  costs = pairs.map(pair => pair.cost) + List.filled(ends.size, u32(0))
  flow = network.min_cost_flow(source, sink, List.filled(costs.size, u32(1)), costs, pairs.size)

  var chosen = List<Pair>()
  for at, pair in pairs {
    if flow.edge_flows[at] > 0 { chosen.push(pair) }
  }

  chosen
}

// Returns the pairs whose receipt and charge are in no other pair.
pub fn unrivaled(pairs: [Pair]) -> List<Pair> {
  claim every pair in result { pairs.has(pair) }

  var counts = Map<Size, Int>()
  for pair in pairs {
    counts.increment(receipt_node(pair))
    counts.increment(charge_node(pair))
  }

  pairs.filter(pair => counts[receipt_node(pair)] == 1 and counts[charge_node(pair)] == 1)
}
