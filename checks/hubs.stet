// Draws tightly clustered brains with hubs of many kinds, and checks their sizes under random ids.
import parallel
import random
import ../by_id { IdWiring }
import ../fixtures/brains { random_ids, with_ids }
import ../fixtures/regional { HubKind, RegionalAnatomy }
import ../wiring { Connection }

const neuron_count = 20_000

fn main() {
  bits = parallel.filled_by(200, seed => bits_for_brain(seed))
  worst = bits.find_max_by(each => each) else never
  Console.print("brain {worst} is the largest, at {bits[worst].to_fixed(2)} bits a connection")
  if bits[worst] > 5.0 { panic("the tree is too large") }
}

// A brain has one or two tiers of regions, whose edges needn't meet each other's or the clusters'.
fn bits_for_brain(seed: Int) -> F64 {
  var rng = random.new(seed), links = List<Connection>()
  cluster_size = rng.between(8, 40)
  for tier in 0..rng.between(1, 2) {
    anatomy = RegionalAnatomy {
      neuron_count,
      cluster_size,
      density: if tier == 0 { 0.4 + 0.5 * rng.float() } else { 0.0 },
      region_size: rng.between(32, 64) << rng.below(7),
      hub_count: rng.between(2, 12),
      hub_kind: HubKind.all[rng.below(HubKind.all.size)],
    }

    links.append(regional.connections(anatomy, seed))
  }

  ids = random_ids(neuron_count, edit rng)
  brain = IdWiring.new(ids, with_ids(links, ids))
  F64(8 * brain.tree_bytes()) / F64(brain.connection_count())
}
