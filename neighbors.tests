fn link(source: Neuron, target: Neuron) -> Connection { Connection { source, target } }

test "neighbors are ascending and once each, and leave out the neuron itself" {
  graph = Neighbors.new(5, [link(4, 1), link(3, 1), link(1, 3), link(1, 0), link(2, 2), link(3, 1)])
  expect graph.outputs == [[], [0, 3], [], [1], [1]]
  expect graph.inputs == [[1], [3, 4], [], [1], []]
  expect graph.degree(1) == 4.0 and graph.degree(2) == 0.0
  expect graph.volume() == 8.0
}
