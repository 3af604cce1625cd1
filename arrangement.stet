// Works out an order for the neurons that keeps the tree small, from the wiring alone. A poor order
// would cost memory and time, but no answer depends on it.
//
// Hubs would merge all the clusters that they reach, so they're found first, and the clusters are
// found without them. The hubs' connections then group those clusters into regions.

import ./clusters
import ./connection { Connection, Neuron, NeuronCount }
import ./graph as graphs { Edges, Graph, Vertex }

// Whether the list has each neuron exactly once.
pub spec fn is_order(neurons: [Int], neuron_count: Int) -> Bool {
  neurons.size == neuron_count
    and neurons.all_distinct(neuron => neuron)
    and every neuron: Int { neurons.has(neuron) == (0 <= neuron < neuron_count) }
}

// Returns the neurons in their new order. The connections' order and repeats don't affect it.
pub fn order_for(neuron_count: NeuronCount, connections: [Connection]) -> List<Int> {
  proved require every each in connections { max(each.source, each.target) < neuron_count }
  claim is_order(result, neuron_count)

  graph = graph_of_neurons(neuron_count, connections)
  is_hub = find_hubs(graph)
  sections = find_sections(graph)
  rows = graph.outputs.map(outputs => Row { size: outputs.size, first: outputs.first() })
  cluster_of = find_clusters(graph, is_hub)
  region_of = find_regions(connections, is_hub, cluster_of)

  keys = List.filled_by(neuron_count, neuron => {
    sort_key(sections[neuron], region_of[neuron], is_hub[neuron], cluster_of[neuron], rows[neuron])
  })

  keys.sorted_indexes((a, b) => a < b)
}

// These come in this order. Giants fill whole rows or columns, which take fewer bits side by side.
// They also slow down the lists of the neurons beside them.
type Section = wired | unwired | giant

// A cluster or a region is labeled with the number of the neuron that it grew from.
type Label = Vertex

// How many other neurons one feeds, and the first of those.
data Row { size: Size, first: Neuron? }

// Neurons are sorted by these, in this order. A region's clusters come before its hubs, and within
// a cluster, the last two bring similar rows together.
data SortKey {
  section: u8,
  region: Label,
  is_hub: Bool,
  cluster: Label,
  row_size: Size,
  first_output: Neuron,
}

SortKey is Ordered

// Having no cluster ties with being in cluster 0, and having no outputs with feeding neuron 0
// first. Breaking those ties would change the order, and so the sizes of users' trees.
fn sort_key(section: Section, region: Label, is_hub: Bool, cluster: Label?, row: Row) -> SortKey {
  SortKey {
    section: u8(Int(section)),
    region,
    is_hub,
    cluster: cluster else 0,

    // Hubs go by their first outputs alone, which say more of what they reach.
    row_size: if is_hub { 0 } else { row.size },
    first_output: row.first else 0,
  }
}

fn graph_of_neurons(neuron_count: NeuronCount, connections: [Connection]) -> Graph {
  proved require every each in connections { max(each.source, each.target) < neuron_count }
  claim result.vertex_count == neuron_count

  var edges = Edges.new(neuron_count)
  for each in connections { edges.add(each.source, each.target) }
  Graph.new(edges)
}

fn find_sections(graph: Graph) -> List<Section> {
  claim result.size == graph.vertex_count

  // Two neurons of this degree would be wired together by chance alone.
  giant_degree = graph.volume().sqrt()
  List.filled_by(graph.vertex_count, neuron => {
    degree = graph.degree(neuron)
    if degree > giant_degree { :giant } else if degree == 0.0 { :unwired } else { :wired }
  })
}

// A hub has over this many times the degree of a good share of its neighbors. The busiest neurons
// of an ordinary cluster seldom do. The share is under half, since hubs may be wired to each other.
const hub_ratio = 4.0
const hub_share = 0.25

// Item n says whether neuron n is a hub.
fn find_hubs(graph: Graph) -> List<Bool> {
  claim result.size == graph.vertex_count

  degrees = List.filled_by(graph.vertex_count, neuron => graph.degree(neuron))
  List.filled_by(graph.vertex_count, neuron => {
    most = degrees[neuron] / hub_ratio
    lesser = graph.outputs[neuron].count(other => degrees[other] < most)
      + graph.inputs[neuron].count(other => degrees[other] < most)
    F64(lesser) > hub_share * degrees[neuron]
  })
}

spec fn are_labels(cluster_of: [Label?]) -> Bool {
  cluster_of.size <= 1 << 32 and every cluster in cluster_of {
    if cluster is some(label) { label < cluster_of.size }
  }
}

// Item n is neuron n's cluster. It has none if it's a hub, or is wired to nothing but hubs. This
// takes the graph, so that the next step's graph can reuse its memory.
fn find_clusters(take graph: Graph, is_hub: [Bool]) -> List<Label?> {
  proved require is_hub.size == graph.vertex_count
  claim result.size == is_hub.size, are_labels(result)

  without_hubs = graph.without(is_hub)
  labels = clusters.labels(without_hubs)
  List.filled_by(labels.size, neuron => {
    if without_hubs.degree(neuron) > 0.0 { labels[neuron] } else { none }
  })
}

// Item n is neuron n's region, which is a cluster of clusters and hubs.
fn find_regions(connections: [Connection], is_hub: [Bool], cluster_of: [Label?]) -> List<Label> {
  proved require is_hub.size == cluster_of.size, are_labels(cluster_of)
  proved require every each in connections { max(each.source, each.target) < is_hub.size }
  claim result.size == is_hub.size

  labels = clusters.labels(graph_of_clusters(connections, is_hub, cluster_of))
  List.filled_by(labels.size, neuron => labels[vertex_for(u32(neuron), cluster_of)])
}

// The graph of just the hubs' connections, in which each cluster is one vertex.
fn graph_of_clusters(connections: [Connection], is_hub: [Bool], cluster_of: [Label?]) -> Graph {
  proved require is_hub.size == cluster_of.size, are_labels(cluster_of)
  proved require every each in connections { max(each.source, each.target) < is_hub.size }
  claim result.vertex_count == is_hub.size

  var edges = Edges.new(is_hub.size)
  for each in connections {
    if is_hub[each.source] or is_hub[each.target] {
      edges.add(vertex_for(each.source, cluster_of), vertex_for(each.target, cluster_of))
    }
  }

  Graph.new(edges)
}

// A neuron that's in no cluster is a vertex by itself. No cluster has its number as a label.
fn vertex_for(neuron: Neuron, cluster_of: [Label?]) -> Vertex {
  proved require neuron < cluster_of.size

  cluster_of[neuron] else neuron
}
