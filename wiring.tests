import random
import ./fixtures/brains { link }

// Compares every answer about these neurons with a plain search of the list.
fn expect_plain_answers(neuron_count: NeuronCount, connections: [Connection], neurons: [Neuron]) {
  brain = Wiring.new(neuron_count, connections)
  expect brain.neuron_count == neuron_count
  expect brain.connection_count() == Set.of(connections).size
  for neuron in neurons {
    outputs = connections.filter(each => each.source == neuron).map(each => each.target)
    inputs = connections.filter(each => each.target == neuron).map(each => each.source)
    expect brain.outputs(neuron) == Set.of(outputs).keys().sorted()
    expect brain.inputs(neuron) == Set.of(inputs).keys().sorted()
    for other in neurons {
      expect brain.has_connection(neuron, other) == outputs.has(other)
    }
  }
}

fn expect_plain_answers_for_all(neuron_count: NeuronCount, connections: [Connection]) {
  expect_plain_answers(neuron_count, connections, List.filled_by(neuron_count, at => u32(at)))
}

// Connects each pair of neurons with this probability.
fn random_wiring(neuron_count: NeuronCount, density: F64, seed: Int) -> List<Connection> {
  var rng = random.new(seed), connections = List<Connection>()
  for source in 0..neuron_count {
    for target in 0..neuron_count {
      if rng.chance(density) { connections.push(link(source, target)) }
    }
  }

  rng.shuffle(edit connections)
  connections
}

test "a connection has a direction, and counts once however often it's listed" {
  brain = Wiring.new(5, [link(0, 4), link(2, 2), link(0, 4), link(0, 4)])
  expect brain.connection_count() == 2
  expect brain.has_connection(0, 4) and not brain.has_connection(4, 0)
  expect brain.has_connection(2, 2)
}

test "inputs and outputs come in ascending order" {
  brain = Wiring.new(6, [link(3, 5), link(4, 3), link(3, 0), link(1, 3), link(3, 5)])
  expect brain.outputs(3) == [0, 5] and brain.inputs(3) == [1, 4]
  expect brain.outputs(2).is_empty() and brain.inputs(2).is_empty()
}

test "every brain of three neurons agrees with a plain search" {
  for matrix in 0..1 << 9 {
    var connections = List<Connection>()
    for cell in 0..9 {
      if (matrix >> cell) & 1 == 1 { connections.push(link(cell / 3, cell % 3)) }
    }

    expect_plain_answers_for_all(3, connections)
  }
}

test "brains from empty to full, on both sides of a power of two, agree with a plain search" {
  neuron_count = each(0, 1, 2, 4, 5, 7, 8, 9, 16, 17, 31, 32, 33, 63, 64, 65)
  density = each(0.0, 0.01, 0.1, 0.3, 0.6, 1.0)
  expect_plain_answers_for_all(neuron_count, random_wiring(neuron_count, density, 1))
}

type FewNeurons = u32 where it < 21

test "a small brain with repeats agrees with a plain search" (pairs: [(FewNeurons, FewNeurons)]) {
  expect_plain_answers_for_all(21, pairs.map(((source, target)) => link(source, target)))
}

test "a brain of any size agrees with a plain search" (connections: [Connection]) {
  var neurons = List<Neuron>()
  for connection in connections { neurons.extend([connection.source, connection.target]) }
  neuron_count = if neurons.max() is some(last) { Int(last) + 1 } else { 0 }
  expect_plain_answers(neuron_count, connections, neurons)
}

test "the corners of the largest brain take next to no memory" {
  last = u32.max_value()
  corners = [link(0, 0), link(0, last), link(last, 0), link(last, last)]
  expect_plain_answers(1 << 32, corners, [0, 1, last / 2, last / 2 + 1, last - 1, last])
  expect Wiring.new(1 << 32, corners).size_in_bytes() <= 512
}

test "the padding has no neurons" {
  neuron: Neuron = each(5, 7, 8, u32.max_value())
  expect Wiring.new(5, [link(0, 1), link(neuron, 0)]) fails UnknownNeuron {
    neuron,
    neuron_count: 5,
  }

  expect Wiring.new(5, [link(0, neuron)]) fails UnknownNeuron { neuron, neuron_count: 5 }

  brain = Wiring.new(5, random_wiring(5, 1.0, 1))
  expect brain.outputs(4) == [0, 1, 2, 3, 4] and brain.inputs(4) == [0, 1, 2, 3, 4]
  expect brain.outputs(neuron) fails UnknownNeuron { neuron, neuron_count: 5 }
  expect brain.inputs(neuron) fails UnknownNeuron { neuron, neuron_count: 5 }
  expect brain.has_connection(neuron, 0) fails UnknownNeuron { neuron, neuron_count: 5 }
  expect brain.has_connection(0, neuron) fails UnknownNeuron { neuron, neuron_count: 5 }
}

test "a brain may have no neurons" {
  expect Wiring.new(0, []).has_connection(0, 0) fails UnknownNeuron { neuron: 0, neuron_count: 0 }
}

test "a refusal names the neuron" {
  refusal = UnknownNeuron { neuron: 7, neuron_count: 5 }
  expect "{refusal}" == "there is no neuron 7 in a brain of 5, numbered from 0"
}

test "a check with two unknown neurons is refused for its source" {
  brain = Wiring.new(5, [])
  expect brain.has_connection(7, 6) fails UnknownNeuron { neuron: 7, neuron_count: 5 }
  expect brain.has_connection(6, 7) fails UnknownNeuron { neuron: 6, neuron_count: 5 }
}
