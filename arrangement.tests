fn link(source: Int, target: Int) -> Connection {
  Connection { source: u32(source), target: u32(target) }
}

test "clusters come first, then unwired neurons, and then giants" {
  // Neuron 0 is the giant, 1 is unwired, and the rest are in ten clusters of four.
  var connections = List<Connection>()
  for source in 2..42 {
    connections.push(link(0, source))
    for target in 2..42 {
      if source % 10 == target % 10 { connections.push(link(source, target)) }
    }
  }

  order = order_for(42, connections)
  expect order[..40].chunks_by(neuron => neuron % 10).size == 10
  expect order[40..] == [1, 0]
}

test "a cluster's targets are kept apart from its sources" {
  connections = List.filled_by(16, at => link(2 * (at / 4), 2 * (at % 4) + 1))
  expect order_for(8, connections) == [1, 3, 5, 7, 0, 2, 4, 6]
}

type FewNeurons = u32 where it < 21

test "the list's order and repeats don't change the order" (pairs: [(FewNeurons, FewNeurons)]) {
  connections = pairs.map(((source, target)) => link(source, target))
  order = order_for(21, connections)
  expect order.sorted() == List.filled_by(21, neuron => neuron)
  expect order_for(21, connections.reversed() + connections.first_items(5)) == order
}
