import ./graph as graphs { Edges, VertexCount }

fn labels_of(vertex_count: VertexCount, feeds: fn(Int, Int) -> Bool) -> List<Vertex> {
  var edges = Edges.new(vertex_count)
  for source in 0..vertex_count {
    for target in 0..vertex_count {
      if feeds(source, target) { edges.add(u32(source), u32(target)) }
    }
  }

  labels(Graph.new(edges))
}

// Neuron n belongs in cluster n % cluster_count.
fn expect_clusters(found: [u32], cluster_count: Size) {
  expect Set.of(found).size == cluster_count
  for neuron, label in found { expect label == found[neuron % cluster_count] }
}

test "unwired neurons stay alone" {
  expect labels_of(3, (source, target) => source == target) == [0, 1, 2]
  expect labels_of(0, (_, _) => true).is_empty()
}

test "isolated clusters are found" {
  expect_clusters(labels_of(120, (source, target) => source % 6 == target % 6), 6)
}

test "a tract doesn't merge two clusters" {
  found =
    labels_of(120, (source, target) => source % 12 == target % 12 or target - source is 1 | 13 | 25)
  expect_clusters(found, 12)
}

test "a giant neuron doesn't merge any" {
  found =
    labels_of(121, (source, target) => source % 12 == target % 12 or max(source, target) == 120)
  expect_clusters(found[..120], 12)
}

test "a layer and the one that it feeds are a cluster" {
  count = each(1, 2, 6)
  found =
    labels_of(120, (source, target) => (target - source) % count == 0 and source < 60 <= target)
  expect_clusters(found, count)
}
