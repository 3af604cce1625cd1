// Says which neurons are wired together, in either direction, for working out an arrangement. It's
// only kept during a build.

import ./wiring { Connection, Neuron, NeuronCount }

// Each list is ascending and has no repeats, so the order and repeats of the connections can't
// affect anything that's worked out from these.
pub type Neighbors { pub readonly lists: List<List<Neuron>> }
  claim @lists.size <= 1 << 32, are_below(@lists, @lists.size)

spec fn are_below(lists: [List<Neuron>], neuron_count: Int) -> Bool {
  every list in lists {
    every neuron in list { neuron < neuron_count }
  }
}

// A neuron isn't its own neighbor, since feeding itself says nothing of where it belongs.
pub fn Neighbors.new(neuron_count: NeuronCount, connections: [Connection]) -> Neighbors {
  proved require every each in connections { max(each.source, each.target) < neuron_count }
  claim result.lists.size == neuron_count

  // Lists that grew as they went would take up to twice the memory.
  var sizes = List.filled(neuron_count, 0)
  for each in connections {
    sizes[each.source] += 1
    sizes[each.target] += 1
  }

  var lists = List.filled(neuron_count, List<Neuron>())
  for neuron, edit list in lists { list.reserve_exact(sizes[neuron]) }
  for each in connections {
    if each.source == each.target { continue }
    lists[each.source].push(each.target)
    lists[each.target].push(each.source)
  }

  lists.parallel_each((_, list) => {
    list.sort()
    list.dedup()
  })

  Neighbors { lists }
}

// The total length of the lists, which is twice the number of pairs.
pub fn Neighbors.volume(self) -> F64 { @lists.sum(list => F64(list.size)) }

// Disconnects the giant neurons, and says which they were. A giant has so many neighbors that two
// of them would be wired together by chance alone, so it would only blur the clusters.
pub fn Neighbors.remove_giants(edit self) -> List<Bool> {
  claim result.size == @lists.size, @lists.size == old @lists.size

  most = @volume().sqrt()
  is_giant = @lists.map(list => F64(list.size) > most)
  for neuron, edit list in @lists {
    list.retain(other => not is_giant[neuron] and not is_giant[other])
  }

  is_giant
}
