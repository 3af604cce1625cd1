import ./wiring { Wiring }

const small = Anatomy { neuron_count: 1000, synapse_count: 50_000 }

// Counts the connections between neurons that are too far apart to share a cluster.
fn count_long(anatomy: Anatomy) -> Int {
  connections(anatomy, 1).count(each => {
    (Int(each.source) - Int(each.target)).abs() >= anatomy.cluster_size * 3 / 2
  })
}

test "every synapse joins two of the brain's neurons" (seed: Int) {
  neuron_count = each(1, 2, 65)
  anatomy = Anatomy {
    neuron_count,
    synapse_count: 100,
    cluster_size: each(1, 8, 1 << 32),
    tract_share: 0.3,
    stray_share: 0.3,
  }

  drawn = connections(anatomy, seed)
  expect drawn.size == 100
  expect drawn.all(each => each.source < neuron_count and each.target < neuron_count)
}

test "a seed decides the brain" {
  expect connections(small, 1) == connections(small, 1)
  expect connections(small, 1) != connections(small, 2)
}

// A study that only recorded its seed has to get the same brain from a later version.
test "a seed gives the list that it always has" {
  var digest: u64 = 0
  for each in connections(small, 1) {
    digest = (digest *% 31 +% u64(each.source)) *% 31 +% u64(each.target)
  }

  expect digest == 8_296_801_051_664_225_441
}

test "only tracts and strays leave a cluster" {
  expect count_long(Anatomy { ..small, tract_share: 0.0, stray_share: 0.0 }) == 0

  // Of 5,000 strays, 82% should land that far away. Of as many on tracts, half go to a distant
  // cluster, and some of the rest reach the far end of the next one.
  expect 3900 <= count_long(Anatomy { ..small, tract_share: 0.0, stray_share: 0.1 }) <= 4300
  expect 2000 <= count_long(Anatomy { ..small, tract_share: 0.1, stray_share: 0.0 }) <= 3500
}

test "some neurons are hubs" {
  var synapses = List.filled(small.neuron_count, 0)
  for connection in connections(small, 1) { synapses[connection.source] += 1 }
  expect synapses.any(count => count > 3 * small.synapse_count / small.neuron_count)
}

test "a clustered brain takes a few bits per connection" {
  brain = Wiring.new(small.neuron_count, connections(small, 1))
  expect 8 * brain.size_in_bytes() <= 5 * brain.connection_count()
}

test "an anatomy may have no synapses" {
  drawn = connections(Anatomy { neuron_count: 10, synapse_count: 0 }, 1)
  brain = Wiring.new(10, drawn)
  expect drawn.is_empty() and brain.connection_count() == 0 and brain.size_in_bytes() == 12
  expect brain.inputs(9).is_empty() and brain.outputs(9).is_empty()
}

test "a lone neuron's synapses are one connection to itself" {
  brain = Wiring.new(1, connections(Anatomy { neuron_count: 1, synapse_count: 50 }, -7))
  expect brain.connection_count() == 1
  expect brain.inputs(0) == [0] and brain.outputs(0) == [0]
}
