// Builds brains that are empty, tiny, lopsided, refused, or at a limit of the top or the regions,
// and compares their answers with sorted copies of their lists.
import random
import ../fixtures/brains { anywhere, link }
import ../wiring { Connection, Neuron, NeuronCount, UnknownNeuron, Wiring }

// A list this long is built by regions, in stretches of the same length.
const long_list = 1 << 16

fn main() {
  check_tiny()
  check_lopsided()
  check_region_limits()
  check_top_limit()
  check_refusals()
}

fn check_tiny() {
  for neuron_count in [0, 1, 100_000, 1 << 32] { check("empty", neuron_count, []) }
  for neuron_count in [1, 2, 3, 15, 16, 17, 33, 63, 64, 65, 127, 128, 129, 302, 513] {
    for count in [1, 15, 16, 17, 4 * neuron_count, long_list] {
      check("tiny", neuron_count, drawn(neuron_count, count))
    }

    cells = neuron_count * neuron_count
    check(
      "full",
      neuron_count,
      List.filled_by(cells, at => link(at / neuron_count, at % neuron_count)),
    )
  }
}

fn check_lopsided() {
  for neuron_count in [100_000, 1 << 22, 1 << 32] {
    last = neuron_count - 1
    for count in [1000, 100_000] {
      step = neuron_count / count
      check("a hub", neuron_count, List.filled_by(count, at => link(7, at * step)))
      check("a sink", neuron_count, List.filled_by(count, at => link(last - at * step, last)))
      check(
        "a chain",
        neuron_count,
        List.filled_by(count - 1, at => link(last - at - 1, last - at)),
      )
      check("one link, repeated", neuron_count, List.filled(count, link(last, last)))
      corner = drawn(300, count).map(each => link(last - each.source, each.target))
      check("one corner", neuron_count, corner)
    }
  }
}

fn check_region_limits() {
  for count in [long_list - 1, long_list, long_list + 1, 2 * long_list, 2 * long_list + 1] {
    check("whole stretches", 3000, drawn(3000, count))
  }

  // Up to 2^22 neurons, a cell's number within its region just fits in 32 bits.
  for neuron_count in [(1 << 22) - 1, 1 << 22, (1 << 22) + 1] {
    edges = [0, (1 << 16) - 1, 1 << 16, (1 << 22) - 2, neuron_count - 1]
    corners = edges.flat_map(source => edges.map(target => link(source, target)))
    check("the widest regions", neuron_count, drawn(neuron_count, long_list) + corners)
  }

  // A region of 1,024 by 1,024 is marked in a bitmap once it has 16,384 cells.
  for count in [16_383, 16_384] {
    elsewhere = List.filled(long_list, link(5000, 5000))
    check("a crowded region", 1 << 16, drawn(1024, count) + elsewhere)
  }
}

// The top can have up to 2^24 - 1 occupied squares, and would be smallest with one for each of
// these connections.
fn check_top_limit() {
  for count in [(1 << 24) - 1, 1 << 24] {
    var rng = random.new(count)
    connections = List.filled_by(count, at => {
      link(at / 4096 * 16 + rng.below(16), at % 4096 * 16 + rng.below(16))
    })

    check("a full top", 1 << 16, connections)
  }
}

// The unknown neuron takes each lane of a vector, and each end of a stretch.
fn check_refusals() {
  for count in [40, 2 * long_list + 40] {
    for at in 0..40 {
      for place in [at, count / 2 - 20 + at, count - 1 - at] {
        var connections = drawn(1000, count)
        connections[count - 1] = link(u32.max_value(), 0)
        connections[place] = if at % 3 == 0 { link(1000, 2000) } else { link(999, 1000) }
        check_refusal(1000, connections, 1000)
      }
    }
  }

  check_refusal(0, List.filled(long_list, link(0, 0)), 0)
  check_refusal(u32.max_value(), List.filled(long_list, link(0, u32.max_value())), u32.max_value())
}

fn check_refusal(neuron_count: NeuronCount, connections: [Connection], neuron: Neuron) {
  _ = Wiring.new(neuron_count, connections) catch refusal {
    if refusal != (UnknownNeuron { neuron, neuron_count }) { panic("wrong refusal: {refusal}") }
    return
  }

  panic("a list of {connections.size} that names neuron {neuron} wasn't refused")
}

fn check(kind: Str, neuron_count: NeuronCount, connections: [Connection]) {
  name = "{kind}, with {neuron_count} neurons and a list of {connections.size}"
  brain = Wiring.new(neuron_count, connections)
  forward = sorted_pairs(connections, each => pair(each.source, each.target))
  backward = sorted_pairs(connections, each => pair(each.target, each.source))
  if brain.connection_count() != forward.size { panic("{name}: the count is wrong") }

  for neuron in neurons_to_ask(neuron_count, connections) {
    (outputs, inputs) = (partners(forward, neuron), partners(backward, neuron))
    if brain.outputs(neuron) != outputs { panic("{name}: wrong outputs for {neuron}") }
    if brain.inputs(neuron) != inputs { panic("{name}: wrong inputs for {neuron}") }

    // An input would be reported if a direction were mixed up, and a neighbor if a bit were.
    for near in outputs + inputs + [neuron] {
      for other in [near, near ^ 1] {
        if other >= neuron_count { continue }
        is_listed = outputs.get(outputs.partition_point(each => each < other)) == other
        if brain.has_connection(neuron, other) != is_listed {
          panic("{name}: wrong check from {neuron} to {other}")
        }
      }
    }
  }
}

// Returns the neurons at each end of the brain, and those of connections all along the list.
fn neurons_to_ask(neuron_count: NeuronCount, connections: [Connection]) -> Set<Neuron> {
  var neurons = Set<Neuron>()
  for at in 0..min(neuron_count, 300) { neurons.extend([u32(at), u32(neuron_count - 1 - at)]) }
  for at in 0..connections.size by 1 + connections.size / 500 {
    neurons.extend([connections[at].source, connections[at].target])
  }

  for each in connections.last_items(25) { neurons.extend([each.source, each.target]) }
  neurons
}

fn pair(first: Neuron, second: Neuron) -> u64 { (u64(first) << 32) | second }

fn sorted_pairs(connections: [Connection], pair_of: fn(Connection) -> u64) -> List<u64> {
  var pairs = connections.map(pair_of)
  pairs.sort()
  pairs.dedup()
  pairs
}

// Returns the second neuron of each pair that starts with this one.
fn partners(pairs: [u64], neuron: Neuron) -> List<Neuron> {
  from = pairs.partition_point(each => each >> 32 < neuron)
  to = pairs.partition_point(each => each >> 32 <= neuron)
  pairs[from..to].map(each => u32.wrap(each))
}

// The list's size is its seed.
fn drawn(neuron_count: Int, count: Size) -> List<Connection> {
  var rng = random.new(count)
  anywhere(neuron_count, count, edit rng)
}
