// Works out an order for the neurons that keeps the tree small, from the wiring alone. A poor order
// would cost memory and time, but no answer depends on it.

import ./clusters
import ./connection { Connection, Neuron, NeuronCount }
import ./graph as graphs { Edges, Graph }

// Neurons are sorted by these, in this order.
data Place {
  // Giants fill whole rows or columns, which take fewer bits side by side. They also slow down the
  // lists of the neurons beside them.
  is_giant: Bool,
  is_unwired: Bool,
  region: u32 = 0,
  is_hub: Bool,
  cluster: u32 = 0,  // This is 0 if it's only wired through hubs, or is one.

  // Within a cluster, these bring similar rows together. Hubs go by their first outputs alone,
  // which say more of what they reach.
  output_count: Size,
  first_output: Neuron,  // This is 0 if it has none.
}

Place is Ordered

// Whether the list has each neuron exactly once.
pub spec fn is_order(neurons: [Int], neuron_count: Int) -> Bool {
  neurons.size == neuron_count
    and neurons.all_distinct(neuron => neuron)
    and every neuron: Int { neurons.has(neuron) == (0 <= neuron < neuron_count) }
}

// Returns the neurons in their new order. The connections' order and repeats don't affect it.
pub fn order_for(neuron_count: NeuronCount, connections: [Connection]) -> List<Int> {
  proved require every each in connections { max(each.source, each.target) < neuron_count }
  claim is_order(result, neuron_count)

  graph = graph_of_neurons(neuron_count, connections)
  is_hub = find_hubs(graph)

  // Two neurons of this degree would be wired together by chance alone.
  giant_degree = graph.volume().sqrt()
  var places = List.filled_by(neuron_count, neuron => Place {
    is_giant: graph.degree(neuron) > giant_degree,
    is_unwired: graph.degree(neuron) == 0.0,
    is_hub: is_hub[neuron],
    output_count: if is_hub[neuron] { 0 } else { graph.outputs[neuron].size },
    first_output: graph.outputs[neuron].first() else 0,
  })

  // Hubs would merge all the clusters that they reach, so those are found without them.
  without_hubs = graph.without(is_hub)
  labels = clusters.labels(without_hubs)
  for neuron, edit place in places {
    if without_hubs.degree(neuron) > 0.0 { place.cluster = labels[neuron] }
  }

  // A region is a cluster of clusters and hubs. Its graph reuses this one's memory.
  drop(without_hubs)
  regions = clusters.labels(graph_of_clusters(connections, is_hub, labels))
  for neuron, edit place in places { place.region = regions[labels[neuron]] }

  places.sorted_indexes((a, b) => a < b)
}

fn graph_of_neurons(neuron_count: NeuronCount, connections: [Connection]) -> Graph {
  proved require every each in connections { max(each.source, each.target) < neuron_count }
  claim result.vertex_count == neuron_count

  var edges = Edges.new(neuron_count)
  for each in connections { edges.add(each.source, each.target) }
  Graph.new(edges)
}

// A hub has over this many times the degree of a good share of its neighbors. The busiest neurons
// of an ordinary cluster seldom do. The share is under half, since hubs may be wired to each other.
const hub_ratio = 4.0
const hub_share = 0.25

// Item n says whether neuron n is a hub.
fn find_hubs(graph: Graph) -> List<Bool> {
  claim result.size == graph.vertex_count

  degrees = List.filled_by(graph.vertex_count, neuron => graph.degree(neuron))
  List.filled_by(graph.vertex_count, neuron => {
    most = degrees[neuron] / hub_ratio
    lesser = graph.outputs[neuron].count(other => degrees[other] < most)
      + graph.inputs[neuron].count(other => degrees[other] < most)
    F64(lesser) > hub_share * degrees[neuron]
  })
}

// The graph of just the hubs' connections, with a vertex for each label.
fn graph_of_clusters(connections: [Connection], is_hub: [Bool], labels: [u32]) -> Graph {
  proved require is_hub.size == labels.size <= 1 << 32,
    every label in labels { label < labels.size }
  proved require every each in connections { max(each.source, each.target) < labels.size }
  claim result.vertex_count == labels.size

  var edges = Edges.new(labels.size)
  for each in connections {
    if is_hub[each.source] or is_hub[each.target] {
      edges.add(labels[each.source], labels[each.target])
    }
  }

  Graph.new(edges)
}
