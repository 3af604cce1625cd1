// Finds the clusters of a graph's vertices, by label propagation.
//
// Each vertex starts alone. Round after round, each moves to the cluster that it has the most
// links with.

import random
import ./graph as graphs { Graph, Vertex }

// Clustered wiring settles sooner than this. It limits the time spent on wiring that doesn't.
const most_rounds = 24

// The counts are floats because they're only weighed against each other, and against shares.
data Cluster {
  size: F64,
  volume: F64,       // The total of its vertices' degrees.
  links: F64 = 0.0,  // Its edges with the vertex that's choosing. This is 0 between turns.
}

// A vertex with this share of the graph's volume prefers the cluster where it has the most links,
// and then the larger one. Links don't count if chance alone would give it twice as many, which
// keeps giant neurons from gathering in one cluster and drawing everything in after them.
//
// Subtracting the chance links instead would give a tie to the smaller cluster, and a layer that
// only feeds another would never get past pairs.
fn Cluster.appeal(self, share: F64) -> (F64, F64) {
  (if 2.0 * @links > share * @volume { @links } else { 0.0 }, @size)
}

type Partition { cluster_of: List<u32>, clusters: List<Cluster> }
  claim @clusters.size == @cluster_of.size,
    every cluster in @cluster_of { cluster < @clusters.size }

// Returns a label for each vertex, which it shares with just the others of its cluster.
pub fn labels(graph: Graph) -> List<u32> {
  claim result.size == graph.vertex_count, every label in result { label < result.size }

  var partition = Partition {
    cluster_of: List.filled_by(graph.vertex_count, at => u32(at)),
    clusters: List.filled_by(graph.vertex_count, at => Cluster {
      size: 1.0,
      volume: graph.degree(at),
    }),
  }

  // Clusters have to grow at the same pace, or one that formed early would take over those that it
  // has tracts to. So the turns are shuffled, in the same way each time, and a cluster's size has a
  // limit that doubles with each round.
  var turns = copy partition.cluster_of, rng = random.new(1), size_limit = 1.0
  rng.shuffle(edit turns)

  // This can't be a `retain`, for importers (AGENTS.md).
  turns = turns.filter(vertex => graph.degree(vertex) > 0.0)
  volume = graph.volume()
  for _ in 0..most_rounds {
    size_limit *= 2.0
    var has_moved = false
    for vertex in turns {
      if partition.take_turn(graph, vertex, volume, size_limit) { has_moved = true }
    }

    if not has_moved and partition.clusters.all(cluster => cluster.size < size_limit) { break }
  }

  partition.cluster_of
}

// Puts a vertex in the best cluster that has room, and returns whether that's a new one for it.
fn Partition.take_turn(
  edit self,
  graph: Graph,
  vertex: Vertex,
  volume: F64,
  size_limit: F64,
) -> Bool {
  proved require vertex < graph.vertex_count, @cluster_of.size == graph.vertex_count
  claim @cluster_of.size == graph.vertex_count

  degree = graph.degree(vertex)
  own = @cluster_of[vertex]
  @clusters[own].size -= 1.0
  @clusters[own].volume -= degree

  sides = [graph.outputs[vertex][..], graph.inputs[vertex][..]]
  for others in sides {
    for other in others { @clusters[@cluster_of[other]].links += 1.0 }
  }

  share = degree / volume
  var best = own, best_appeal = @clusters[own].appeal(share)
  for others in sides {
    for other in others {
      label = @cluster_of[other]
      edit cluster = @clusters[label]
      may_win = cluster.links >= best_appeal.0 and cluster.size < size_limit
      if may_win and cluster.appeal(share) > best_appeal {
        (best, best_appeal) = (label, cluster.appeal(share))
      }

      cluster.links = 0.0
    }
  }

  @cluster_of[vertex] = best
  @clusters[best].size += 1.0
  @clusters[best].volume += degree
  best != own
}
