import ../wiring { Connection }

test "a signal reaches each neuron once, even around a loop" {
  pairs: List<(Neuron, Neuron)> = [(0, 1), (0, 2), (1, 3), (2, 3), (3, 0), (4, 0)]
  brain = Wiring.new(5, pairs.map(((source, target)) => Connection { source, target }))
  expect spread_from(brain, 0, 3) == [2, 1, 0]
}
