// Makes up brains of tight clusters with regional hubs, like an insect's local neurons.
import random
import ../wiring { Connection }

pub type HubKind = feeding | fed | both

// Clusters and regions are consecutive neurons. Each ordered pair in a cluster is wired with a
// chance of `density`, and the first neurons of each region are hubs that reach all of it.
pub data RegionalAnatomy {
  neuron_count: Size = 100_000,
  cluster_size: Size = 16,
  density: F64 = 0.4,
  region_size: Size,
  hub_count: Size = 5,
  hub_kind: HubKind = :both,
}

pub fn connections(anatomy: RegionalAnatomy, seed: Int) -> List<Connection> {
  var rng = random.new(seed), links = List<Connection>()
  for neuron in 0..anatomy.neuron_count {
    cluster = neuron - neuron % anatomy.cluster_size
    for other in cluster..min(cluster + anatomy.cluster_size, anatomy.neuron_count) {
      if rng.chance(anatomy.density) { links.push(link(neuron, other)) }
    }

    region = neuron - neuron % anatomy.region_size
    for hub in region..min(region + anatomy.hub_count, anatomy.neuron_count) {
      if anatomy.hub_kind is not :fed { links.push(link(hub, neuron)) }
      if anatomy.hub_kind is not :feeding { links.push(link(neuron, hub)) }
    }
  }

  links
}

pub fn link(source: Int, target: Int) -> Connection {
  Connection { source: u32(source), target: u32(target) }
}
