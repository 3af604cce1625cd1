fn link(source: Neuron, target: Neuron) -> Connection { Connection { source, target } }

test "neighbors go both ways, ascending and once each, and leave out the neuron itself" {
  graph = Neighbors.new(5, [link(3, 1), link(1, 0), link(1, 3), link(2, 2), link(3, 1)])
  expect graph.lists == [[1], [0, 3], [], [1], []]
  expect graph.volume() == 4.0
}

test "a neuron that feeds all the others is a giant" {
  var graph = Neighbors.new(6, List.filled_by(6, at => link(2, u32(at))) + [link(0, 1)])
  expect graph.remove_giants() == [false, false, true, false, false, false]
  expect graph.lists == [[1], [0], [], [], [], []]
}

test "a fully wired brain has no giants" {
  count = each(0, 1, 2, 9)
  all_pairs = List.filled_by(count * count, at => link(u32(at / count), u32(at % count)))
  var graph = Neighbors.new(count, all_pairs)
  expect graph.remove_giants() == List.filled(count, false)
}
