// The list that a numbered brain is built from, and the refusal of a neuron that it doesn't have.
// Users get these types from wiring.stet.

import ./z_order

pub type Neuron = u32
pub type NeuronCount = Int where 0 <= it <= 1 << 32
pub data Connection { source: Neuron, target: Neuron }
pub data UnknownNeuron { neuron: Neuron, neuron_count: NeuronCount }

pub UnknownNeuron is Shown {
  fn text(self) -> LogLine {
    "there is no neuron {@neuron} in a brain of {@neuron_count}, numbered from 0"
  }
}

// Whether the list names a neuron that the brain doesn't have.
pub spec fn names_unknown(connections: [Connection], neuron_count: Int) -> Bool {
  connections.any(each => each.source >= neuron_count or each.target >= neuron_count)
}

// A connection's source is taken before its target.
pub spec fn UnknownNeuron.names_first_unknown(
  self,
  connections: [Connection],
  neuron_count: Int,
) -> Bool {
  at = connections.find_where(each => max(each.source, each.target) >= neuron_count)
    else return false
  Connection { source, target } = connections[at]
  @neuron_count == neuron_count and @neuron == if source >= neuron_count { source } else { target }
}

pub fn check_neuron(neuron: Neuron, neuron_count: NeuronCount) fails UnknownNeuron {
  if neuron >= neuron_count { fail UnknownNeuron { neuron, neuron_count } }
}

// Fails for the first unknown neuron, taking a source before its target.
pub fn check_connections(connections: [Connection], neuron_count: NeuronCount) fails UnknownNeuron {
  claim fails == names_unknown(connections, neuron_count)
  claim if fails UnknownNeuron(refusal) { refusal.names_first_unknown(connections, neuron_count) }

  for each in connections {
    check_neuron(each.source, neuron_count)
    check_neuron(each.target, neuron_count)
  }
}

// Whether check_connections would pass. This can use vectors, since it doesn't stop early.
pub simd fn are_known(connections: [Connection], neuron_count: NeuronCount) -> Bool {
  claim result == not names_unknown(connections, neuron_count)

  var largest: Neuron = 0
  for each in connections { largest = max(largest, max(each.source, each.target)) }
  connections.is_empty() or largest < neuron_count
}

// The cell of the matrix that each connection marks.
pub spec fn cells_of(connections: [Connection]) -> [u64] {
  claim result.size == connections.size
  claim every at, each in connections { result[at] == z_order.cell(each.source, each.target) }

  connections.map(each => z_order.cell(each.source, each.target))
}
