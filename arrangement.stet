// Works out an order for the neurons that keeps the tree small, from the wiring alone. A poor order
// would cost memory and time, but no answer depends on it.

import ./clusters
import ./neighbors { Neighbors }
import ./wiring { Connection, Neuron, NeuronCount }

// Neurons are sorted by these, in this order.
data Place {
  // Giants fill whole rows or columns, which take fewer bits side by side. They also slow down the
  // lists of the neurons beside them.
  is_giant: Bool,
  is_unwired: Bool,
  cluster: u32,

  // Within a cluster, these bring similar rows together.
  output_count: Size,
  first_output: Neuron,  // This is 0 if it has none.
}

Place is Ordered

// Whether the list has each neuron exactly once.
pub spec fn is_order(neurons: [Int], neuron_count: Int) -> Bool {
  neurons.size == neuron_count
    and neurons.all_distinct(neuron => neuron)
    and every neuron: Int { neurons.has(neuron) == (0 <= neuron < neuron_count) }
}

// Returns the neurons in their new order. The connections' order and repeats don't affect it.
pub fn order_for(neuron_count: NeuronCount, connections: [Connection]) -> List<Int> {
  proved require every each in connections { max(each.source, each.target) < neuron_count }
  claim is_order(result, neuron_count)

  graph = Neighbors.new(neuron_count, connections)
  labels = clusters.labels(graph)

  // Two neurons of this degree would be wired together by chance alone.
  giant_degree = graph.volume().sqrt()
  places = List.filled_by(neuron_count, neuron => Place {
    is_giant: graph.degree(neuron) > giant_degree,
    is_unwired: graph.degree(neuron) == 0.0,
    cluster: labels[neuron],
    output_count: graph.outputs[neuron].size,
    first_output: graph.outputs[neuron].first() else 0,
  })

  places.sorted_indexes((a, b) => a < b)
}
