// Works out an order for the neurons that keeps the tree small, from the wiring alone. A poor order
// would cost memory and time, but no answer depends on it.

import ./clusters
import ./connection { Connection, Neuron, NeuronCount }
import ./neighbors { Neighbors }

// Neurons are sorted by these, in this order.
data Place {
  // Giants fill whole rows or columns, which take fewer bits side by side. They also slow down the
  // lists of the neurons beside them.
  is_giant: Bool,
  is_unwired: Bool,
  region: u32 = 0,
  is_hub: Bool,
  cluster: u32 = 0,  // This is 0 if it's only wired through hubs, or is one.

  // Within a cluster, these bring similar rows together. Hubs go by their first outputs alone,
  // which say more of what they reach.
  output_count: Size,
  first_output: Neuron,  // This is 0 if it has none.
}

Place is Ordered

// Whether the list has each neuron exactly once.
pub spec fn is_order(neurons: [Int], neuron_count: Int) -> Bool {
  neurons.size == neuron_count
    and neurons.all_distinct(neuron => neuron)
    and every neuron: Int { neurons.has(neuron) == (0 <= neuron < neuron_count) }
}

// Returns the neurons in their new order. The connections' order and repeats don't affect it.
pub fn order_for(neuron_count: NeuronCount, connections: [Connection]) -> List<Int> {
  proved require every each in connections { max(each.source, each.target) < neuron_count }
  claim is_order(result, neuron_count)

  var graph = Neighbors.new(neuron_count, connections)
  is_hub = graph.hubs()

  // Two neurons of this degree would be wired together by chance alone.
  giant_degree = graph.volume().sqrt()
  var places = List.filled_by(neuron_count, neuron => Place {
    is_giant: graph.degree(neuron) > giant_degree,
    is_unwired: graph.degree(neuron) == 0.0,
    is_hub: is_hub[neuron],
    output_count: if is_hub[neuron] { 0 } else { graph.outputs[neuron].size },
    first_output: graph.outputs[neuron].first() else 0,
  })

  // Hubs would merge all the clusters that they reach, so those are found without them.
  graph.disconnect(is_hub)
  labels = clusters.labels(graph)
  for neuron, edit place in places {
    if graph.degree(neuron) > 0.0 { place.cluster = labels[neuron] }
  }

  // A region is a cluster of clusters and hubs. Its graph reuses this one's memory.
  drop(graph)
  regions = clusters.labels(Neighbors.through_hubs(connections, is_hub, labels))
  for neuron, edit place in places { place.region = regions[labels[neuron]] }

  places.sorted_indexes((a, b) => a < b)
}
