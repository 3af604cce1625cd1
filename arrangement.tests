import ./fixtures/brains { link }

// Neuron 0 feeds all the others, which are in pairs that feed one way.
fn hub_and_pairs(pair_count: Size) -> List<Connection> {
  List.filled_by(2 * pair_count, at => link(0, at + 1))
    + List.filled_by(pair_count, at => link(2 * at + 1, 2 * at + 2))
}

test "a hub has over four times its neighbors' degree" {
  expect find_hubs(graph_of_neurons(9, hub_and_pairs(4))) == List.filled(9, false)
  expect find_hubs(graph_of_neurons(11, hub_and_pairs(5))) == [true] + List.filled(10, false)
}

test "a hub's connections are in the regions' graph, and the rest are in the clusters'" {
  (connections, is_hub) = (hub_and_pairs(2) + [link(4, 0)], [true, false, false, false, false])
  within = graph_of_neurons(5, connections).without(is_hub)
  expect within.outputs == [[], [2], [], [4], []] and within.inputs == [[], [], [1], [], [3]]

  between = graph_of_clusters(connections, is_hub, [none, 2, 2, 3, 3])
  expect between.outputs == [[2, 3], [], [], [0], []] and between.inputs == [[3], [], [0], [0], []]
}

test "clusters come first, then unwired neurons, and then giants" {
  // Neuron 0 is the giant, 1 is unwired, and the rest are in ten clusters of four.
  var connections = List<Connection>()
  for source in 2..42 {
    connections.push(link(0, source))
    for target in 2..42 {
      if source % 10 == target % 10 { connections.push(link(source, target)) }
    }
  }

  order = order_for(42, connections)
  expect order[..40].chunks_by(neuron => neuron % 10).size == 10
  expect order[40..] == [1, 0]
}

test "hubs don't mix up their region's clusters, and go side by side at its end" {
  // Neuron n is in region n % 8. The first three of each are hubs, and the rest are in 12 trios.
  var connections = List<Connection>()
  for source in 24..312 {
    for hub in source % 8..24 by 8 { connections.push(link(hub, source)) }
    for target in 24..312 {
      if source % 96 == target % 96 { connections.push(link(source, target)) }
    }
  }

  regions = order_for(312, connections).chunks_by(neuron => neuron % 8).map(each => copy each)
  expect regions.size == 8
  for region in regions {
    expect region[..36].chunks_by(neuron => neuron % 96).size == 12
    expect region[36..].all(neuron => neuron < 24)
  }
}

test "a cluster's targets are kept apart from its sources" {
  connections = List.filled_by(16, at => link(2 * (at / 4), 2 * (at % 4) + 1))
  expect order_for(8, connections) == [1, 3, 5, 7, 0, 2, 4, 6]
}

type FewNeurons = u32 where it < 21

test "the list's order and repeats don't change the order" (pairs: [(FewNeurons, FewNeurons)]) {
  connections = pairs.map(((source, target)) => link(source, target))
  order = order_for(21, connections)
  expect order.sorted() == List.filled_by(21, neuron => neuron)
  expect order_for(21, connections.reversed() + connections.first_items(5)) == order
}

test "a neuron in no cluster is sorted among those of cluster 0" {
  // Neuron 11 is a hub that feeds the rest. The clusters are 0 with 2, and 6 with 7.
  connections = List.filled_by(11, at => link(11, at)) + [link(2, 0), link(7, 6)]
  expect order_for(12, connections) == [0, 1, 3, 4, 5, 8, 9, 10, 2, 6, 7, 11]
}

test "a hub that feeds nothing is sorted as if it fed neuron 0" {
  // Hubs 20 and 22 feed the first twenty neurons, and hub 21 is fed by them.
  var connections = List<Connection>()
  for at in 0..20 {
    connections.extend([link(20, at), link(at, 21), link(22, at)])
  }

  expect order_for(23, connections)[20..] == [20, 21, 22]
}
