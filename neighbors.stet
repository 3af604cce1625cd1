// Plain adjacency lists, for working out an arrangement. They're only kept during a build.

import ./connection { Connection, Neuron, NeuronCount }

// A hub has over this many times the degree of a good share of its neighbors. The busiest neurons
// of an ordinary cluster seldom do. The share is under half, since hubs may be wired to each other.
const hub_ratio = 4.0
const hub_share = 0.25

// Each list is ascending and has no repeats, so the order and repeats of the connections can't
// affect anything that's worked out from these.
pub type Neighbors {
  pub readonly neuron_count: NeuronCount,
  pub readonly outputs: List<List<Neuron>>,
  pub readonly inputs: List<List<Neuron>>,
}
  claim fit(@outputs, @neuron_count), fit(@inputs, @neuron_count)

spec fn fit(lists: [List<Neuron>], neuron_count: Int) -> Bool {
  lists.size == neuron_count and every list in lists {
    every neuron in list { neuron < neuron_count }
  }
}

// A neuron isn't its own neighbor, since feeding itself says nothing of where it belongs.
pub fn Neighbors.new(neuron_count: NeuronCount, connections: [Connection]) -> Neighbors {
  proved require every each in connections { max(each.source, each.target) < neuron_count }
  claim result.neuron_count == neuron_count

  var outputs = List.filled(neuron_count, List<Neuron>())
  for each in connections {
    if each.source != each.target { outputs[each.source].push(each.target) }
  }

  of_outputs(neuron_count, outputs)
}

// The graph of just the hubs' connections, in which a label stands for all the neurons that have
// it.
pub fn Neighbors.through_hubs(
  connections: [Connection],
  is_hub: [Bool],
  labels: [u32],
) -> Neighbors {
  proved require is_hub.size == labels.size <= 1 << 32,
    every label in labels { label < labels.size }
  proved require every each in connections { max(each.source, each.target) < labels.size }
  claim result.neuron_count == labels.size

  var outputs = List.filled(labels.size, List<Neuron>())
  for each in connections {
    if not (is_hub[each.source] or is_hub[each.target]) { continue }
    (source, target) = (labels[each.source], labels[each.target])
    if source != target { outputs[source].push(target) }
  }

  of_outputs(labels.size, outputs)
}

fn of_outputs(neuron_count: NeuronCount, take outputs: List<List<Neuron>>) -> Neighbors {
  proved require fit(outputs, neuron_count)
  claim result.neuron_count == neuron_count

  var inputs = List.filled(neuron_count, List<Neuron>())
  for source, edit targets in outputs {
    invariant fit(outputs, neuron_count), fit(inputs, neuron_count)

    targets.sort()
    targets.dedup()
    for target in targets { inputs[target].push(u32(source)) }
  }

  Neighbors { neuron_count, outputs, inputs }
}

// Item n says whether neuron n is a hub.
pub fn Neighbors.hubs(self) -> List<Bool> {
  claim result.size == @neuron_count

  degrees = List.filled_by(@neuron_count, neuron => @degree(neuron))
  List.filled_by(@neuron_count, neuron => {
    most = degrees[neuron] / hub_ratio
    lesser = @outputs[neuron].count(other => degrees[other] < most)
      + @inputs[neuron].count(other => degrees[other] < most)
    F64(lesser) > hub_share * degrees[neuron]
  })
}

// Removes every connection to or from a hub.
pub fn Neighbors.disconnect(edit self, is_hub: [Bool]) {
  proved require is_hub.size == @neuron_count
  claim @neuron_count == old @neuron_count

  remove_hubs(edit @outputs, is_hub)
  remove_hubs(edit @inputs, is_hub)
}

fn remove_hubs(edit lists: [List<Neuron>], is_hub: [Bool]) {
  proved require fit(lists, is_hub.size)
  claim fit(lists, is_hub.size)

  for neuron, edit list in lists {
    if is_hub[neuron] { list.clear() } else { list.retain(other => not is_hub[other]) }
  }
}

// How many connections a neuron has, in either direction.
pub fn Neighbors.degree(self, neuron: Size) -> F64 {
  proved require neuron < @neuron_count

  F64(@outputs[neuron].size + @inputs[neuron].size)
}

// The total of all the neurons' degrees.
pub fn Neighbors.volume(self) -> F64 { 2.0 * @outputs.sum(list => F64(list.size)) }
