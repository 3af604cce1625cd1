// Makes up plausibly clustered brains, for trying the tree out.
//
// Neurons come in clusters of uneven size, like an insect's glomeruli and columns, and each
// cluster's neurons have consecutive numbers. Most connections stay inside a cluster. Some follow a
// tract, either to the next cluster or to a distant one, and a few stray anywhere. Some neurons are
// much busier than others.

pub module

must not panic

import random
import ./wiring { Connection, Neuron, NeuronCount }

pub type Share = F64 where 0.0 <= it <= 1.0

// A cluster has from half to one and a half times cluster_size neurons, though the last may be
// smaller. A pair of neurons can have several synapses, so there are fewer distinct connections
// than synapses.
pub data Anatomy {
  neuron_count: NeuronCount,
  synapse_count: Size,
  cluster_size: NeuronCount = 64,
  tract_share: Share = 0.08,
  stray_share: Share = 0.02,
} where neuron_count >= 1, cluster_size >= 1, tract_share + stray_share <= 1.0

data Cluster { first: Size, size: Size } where size >= 1, first + size <= 1 << 32

spec fn are_inside(clusters: [Cluster], neuron_count: Int) -> Bool {
  every cluster in clusters { cluster.first + cluster.size <= neuron_count }
}

// A neuron that can be drawn as a synapse's source, with the position of its cluster.
data Source { neuron: Neuron, cluster: u32 }

spec fn are_members(sources: [Source], clusters: [Cluster]) -> Bool {
  every source in sources {
    clusters.get(source.cluster) is some(own) and own.first <= source.neuron < own.first + own.size
  }
}

// Returns a connection for each synapse, in no particular order. The same seed gives the same list.
pub fn connections(anatomy: Anatomy, seed: Int) -> List<Connection> {
  claim terminates
  claim result.size == anatomy.synapse_count

  // A build never refuses the list.
  claim every each in result { max(each.source, each.target) < anatomy.neuron_count }

  var rng = random.new(seed)
  clusters = draw_clusters(anatomy, edit rng)
  distant = List.filled_by(clusters.size, _ => rng.below(clusters.size))
  sources = draw_sources(clusters, edit rng)
  whole_brain = Cluster { first: 0, size: anatomy.neuron_count }

  var synapses = List<Connection>()
  synapses.reserve_exact(anatomy.synapse_count)
  for done in 0..anatomy.synapse_count {
    invariant synapses.size == done

    Source { neuron, cluster } = sources[rng.below(sources.size)]
    kind = rng.float()
    reach = if kind < anatomy.stray_share {
      whole_brain
    } else if kind < anatomy.stray_share + anatomy.tract_share {
      clusters[if rng.chance(0.5) { (Int(cluster) + 1) % clusters.size } else { distant[cluster] }]
    } else {
      clusters[cluster]
    }

    synapses.push(Connection { source: neuron, target: u32(reach.first + rng.below(reach.size)) })
  }

  synapses
}

fn draw_clusters(anatomy: Anatomy, edit rng: random.Rng) -> List<Cluster> {
  claim 1 <= result.size <= anatomy.neuron_count, are_inside(result, anatomy.neuron_count)

  var clusters = List<Cluster>(), first = 0
  spread = anatomy.cluster_size / 2
  while first < anatomy.neuron_count {
    decreases anatomy.neuron_count - first

    drawn = rng.between(anatomy.cluster_size - spread, anatomy.cluster_size + spread)
    size = min(drawn, anatomy.neuron_count - first)
    clusters.push(Cluster { first, size })
    first += size
  }

  clusters
}

// Lists half of the neurons once, a quarter twice, an eighth three times and so on, which makes a
// few of them hubs.
fn draw_sources(clusters: [Cluster], edit rng: random.Rng) -> List<Source> {
  require clusters.size <= 1 << 32
  claim result.size >= clusters.size, are_members(result, clusters)

  var sources = List<Source>()
  for at, cluster in clusters {
    invariant sources.size >= at, are_members(sources, clusters)

    for neuron in cluster.first..cluster.first + cluster.size {
      weight = 1 + rng.next().trailing_zeros()
      sources.grow_by(weight, Source { neuron: u32(neuron), cluster: u32(at) })
    }
  }

  sources
}
