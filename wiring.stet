// Holds a brain's connections once, as a read-only k-squared tree, and says from that single copy
// who feeds a neuron and whom it feeds.
//
// Neurons are numbered from 0. The tree is smallest when neurons that are wired together have
// numbers that are close together.

pub module

// This covers every module below this one, so no list or question can crash a caller.
must not panic

part proofs/wiring

import ./connection { cells_of, check_neuron, names_unknown }
import ./model/lists { distinct_count }
import ./model/squares as model { are_inside, is_occupied, node_of, occupied_count }
import ./regions
import ./tree { Tree }
import ./z_order

// A neuron's number is a u32, so a brain can have up to 2^32 of them.
pub type Neuron = connection.Neuron
pub type NeuronCount = connection.NeuronCount

// Its `source` feeds its `target`. A neuron may feed itself.
pub type Connection = connection.Connection

// A connection or a question named a `neuron` that a brain of `neuron_count` doesn't have.
pub type UnknownNeuron = connection.UnknownNeuron

// The matrix has a row for each source and a column for each target, padded to a power of two.
pub type Wiring {
  pub readonly neuron_count: NeuronCount,
  matrix: Tree,

  // The list that the brain was built from. Claims can read it, but it takes no memory.
  pub readonly connections: ProofOnly<List<Connection>>,
}
  // The list names only the brain's neurons, and each of those has a row and a column of its own.
  claim every each in @connections { each.source < @neuron_count and each.target < @neuron_count }
  claim @neuron_count <= @matrix.side
  // The matrix holds the list, and nothing else.
  claim @matrix.cells == cells_of(@connections)

// The connections may come in any order, and one that's repeated counts once.
pub fn Wiring.new(neuron_count: NeuronCount, connections: [Connection]) -> Wiring
    fails UnknownNeuron {
  claim terminates
  claim fails == names_unknown(connections, neuron_count)
  claim if fails UnknownNeuron(refusal) { refusal.names_first_unknown(connections, neuron_count) }
  claim if succeeds {
    result.neuron_count == neuron_count and result.connections == connections
  }

  side = max(neuron_count, 1)
  plain = regions.quadtree_of(tree.height_for(side), neuron_count, connections)
  prove every at, cell in cells_of(connections) { model.is_inside(cell, side) } by {
    model.cell_is_inside(connections[at].source, connections[at].target, side)
  }

  Wiring { neuron_count, matrix: Tree.new(side, plain), connections: proof_only(connections) }
}

// Returns the neurons that this one feeds, in ascending order and once each.
pub fn Wiring.outputs(self, neuron: Neuron) -> List<Neuron> fails UnknownNeuron {
  claim terminates
  claim fails == (neuron >= @neuron_count)
  claim if fails UnknownNeuron(refusal) {
    refusal == UnknownNeuron { neuron, neuron_count: @neuron_count }
  }

  claim if succeeds {
    every target: Neuron {
      result.has(target) == @connections.has(Connection { source: neuron, target })
    }
  }

  claim if succeeds {
    every at in 1..result.size { result[at - 1] < result[at] }
  }

  claim if succeeds {
    every target in result { target < @neuron_count }
  }

  check_neuron(neuron, @neuron_count)
  proof cells_are_the_connections(@connections)
  @matrix.line(:row, neuron)
}

// Returns the neurons that feed this one, in ascending order and once each.
pub fn Wiring.inputs(self, neuron: Neuron) -> List<Neuron> fails UnknownNeuron {
  claim terminates
  claim fails == (neuron >= @neuron_count)
  claim if fails UnknownNeuron(refusal) {
    refusal == UnknownNeuron { neuron, neuron_count: @neuron_count }
  }

  claim if succeeds {
    every source: Neuron {
      result.has(source) == @connections.has(Connection { source, target: neuron })
    }
  }

  claim if succeeds {
    every at in 1..result.size { result[at - 1] < result[at] }
  }

  claim if succeeds {
    every source in result { source < @neuron_count }
  }

  check_neuron(neuron, @neuron_count)
  proof cells_are_the_connections(@connections)
  @matrix.line(:column, neuron)
}

// Whether the source feeds the target directly.
pub fn Wiring.has_connection(self, source: Neuron, target: Neuron) -> Bool fails UnknownNeuron {
  claim terminates
  claim fails == (source >= @neuron_count or target >= @neuron_count)
  claim if fails UnknownNeuron(refusal) {
    refusal.neuron_count == @neuron_count
      and refusal.neuron == if source >= @neuron_count { source } else { target }
  }

  claim if succeeds { result == @connections.has(Connection { source, target }) }

  check_neuron(source, @neuron_count)
  check_neuron(target, @neuron_count)
  proof cell_is_the_connection(@connections, source, target)
  @matrix.has(source, target)
}

// The number of distinct connections.
pub fn Wiring.connection_count(self) -> Size {
  claim result == distinct_count(@connections)

  proof cells_count_the_connections(@connections, @connections.size)
  @matrix.cell_count
}

// The memory that the tree's bits and its counting index take. It leaves out the fixed-size records
// that point to them, which come to about a hundred bytes for each level.
pub fn Wiring.size_in_bytes(self) -> Int { @matrix.size_in_bytes() }
