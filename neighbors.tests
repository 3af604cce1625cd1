import ./fixtures/brains { link }

test "neighbors are ascending and once each, and leave out the neuron itself" {
  graph = Neighbors.new(5, [link(4, 1), link(3, 1), link(1, 3), link(1, 0), link(2, 2), link(3, 1)])
  expect graph.outputs == [[], [0, 3], [], [1], [1]]
  expect graph.inputs == [[1], [3, 4], [], [1], []]
  expect graph.degree(1) == 4.0 and graph.degree(2) == 0.0
  expect graph.volume() == 8.0
}

// Neuron 0 feeds all the others, which are in pairs that feed one way.
fn hub_and_pairs(pair_count: Size) -> List<Connection> {
  List.filled_by(2 * pair_count, at => link(0, at + 1))
    + List.filled_by(pair_count, at => link(2 * at + 1, 2 * at + 2))
}

test "a hub has over four times its neighbors' degree" {
  expect Neighbors.new(9, hub_and_pairs(4)).hubs() == List.filled(9, false)
  expect Neighbors.new(11, hub_and_pairs(5)).hubs() == [true] + List.filled(10, false)
}

test "a hub's connections are in the regions' graph, and the rest are in the clusters'" {
  (connections, is_hub) = (hub_and_pairs(2) + [link(4, 0)], [true, false, false, false, false])
  var within = Neighbors.new(5, connections)
  within.disconnect(is_hub)
  expect within.outputs == [[], [2], [], [4], []] and within.inputs == [[], [], [1], [], [3]]

  between = Neighbors.through_hubs(connections, is_hub, [0, 2, 2, 3, 3])
  expect between.outputs == [[2, 3], [], [], [0], []] and between.inputs == [[3], [], [0], [0], []]
}
