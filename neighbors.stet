// Plain adjacency lists, for working out an arrangement. They're only kept during a build.

import ./wiring { Connection, Neuron, NeuronCount }

// Each list is ascending and has no repeats, so the order and repeats of the connections can't
// affect anything that's worked out from these.
pub type Neighbors {
  pub readonly neuron_count: NeuronCount,
  pub readonly outputs: List<List<Neuron>>,
  pub readonly inputs: List<List<Neuron>>,
}
  claim fit(@outputs, @neuron_count), fit(@inputs, @neuron_count)

spec fn fit(lists: [List<Neuron>], neuron_count: Int) -> Bool {
  lists.size == neuron_count and every list in lists {
    every neuron in list { neuron < neuron_count }
  }
}

// A neuron isn't its own neighbor, since feeding itself says nothing of where it belongs.
pub fn Neighbors.new(neuron_count: NeuronCount, connections: [Connection]) -> Neighbors {
  proved require every each in connections { max(each.source, each.target) < neuron_count }
  claim result.neuron_count == neuron_count

  var outputs = List.filled(neuron_count, List<Neuron>())
  for each in connections {
    if each.source != each.target { outputs[each.source].push(each.target) }
  }

  var inputs = List.filled(neuron_count, List<Neuron>())
  for source, edit targets in outputs {
    invariant fit(outputs, neuron_count), fit(inputs, neuron_count)

    targets.sort()
    targets.dedup()
    for target in targets { inputs[target].push(u32(source)) }
  }

  Neighbors { neuron_count, outputs, inputs }
}

// How many connections a neuron has, in either direction.
pub fn Neighbors.degree(self, neuron: Size) -> F64 {
  proved require neuron < @neuron_count

  F64(@outputs[neuron].size + @inputs[neuron].size)
}

// The total of all the neurons' degrees.
pub fn Neighbors.volume(self) -> F64 { 2.0 * @outputs.sum(list => F64(list.size)) }
