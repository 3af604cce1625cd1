// Builds brains of the size that the spec speaks of, and compares the answers for every neuron with
// plain adjacency lists.
import random
import ../fixtures/brains { anywhere, loose, scattered, usual }
import ../synthetic { Anatomy }
import ../wiring { Neuron, NeuronCount, Wiring }

const neuron_count = usual.neuron_count

fn main() {
  check("usual", usual, most_bits: 5)
  check("scattered", scattered, most_bits: 28)
  check("loose", loose, most_bits: 16)

  // For these, a faster mix of branching factors is only a few bytes over the limit.
  for synapse_count in [4_522_628, 4_522_700, 4_522_899] {
    check("near the limit", Anatomy { ..usual, synapse_count }, most_bits: 5)
  }

  // These take paths that the brains above don't: levels with more than 2^24 ones, cells that need
  // 64 bits within their region, and leaves of 8 by 8.
  check_sample(1_000_000, 20_000_000)
  check_sample(1 << 32, 1_000_000)
  check_sample(1500, 5_000_000)
}

// Compares the answers for some neurons of a scattered brain with a plain search of its list.
fn check_sample(count: NeuronCount, synapse_count: Size) {
  var rng = random.new(count)
  connections = anywhere(count, synapse_count, edit rng)
  brain = Wiring.new(count, connections)
  Console.print("{count} neurons: {brain.size_in_bytes()} bytes")
  for each in connections.first_items(100_000) {
    if not brain.has_connection(each.source, each.target) { panic("{each} is missing") }
  }

  for sample in connections.first_items(20) {
    var outputs = connections.filter(each => each.source == sample.source).map(each => each.target)
    var inputs = connections.filter(each => each.target == sample.target).map(each => each.source)
    sort_distinct(edit outputs)
    sort_distinct(edit inputs)
    if brain.outputs(sample.source) != outputs { panic("wrong outputs for {sample.source}") }
    if brain.inputs(sample.target) != inputs { panic("wrong inputs for {sample.target}") }

    neighbor = sample.target ^ 1
    if brain.has_connection(sample.source, neighbor) != outputs.has(neighbor) {
      panic("wrong check from {sample.source} to {neighbor}")
    }
  }
}

fn check(name: Str, anatomy: Anatomy, most_bits: Int) {
  connections = synthetic.connections(anatomy, 1)
  start = Clock.monotonic()
  brain = Wiring.new(neuron_count, connections)
  build_time = Clock.monotonic() - start
  Console.print("{name}: {brain.size_in_bytes()} bytes, built in {build_time}")
  if build_time > 10s { panic("the build was too slow") }
  if 8 * brain.size_in_bytes() > most_bits * brain.connection_count() {
    panic("the tree is too large")
  }

  var outputs = List.filled(neuron_count, List<Neuron>())
  var inputs = List.filled(neuron_count, List<Neuron>())
  for connection in connections {
    outputs[connection.source].push(connection.target)
    inputs[connection.target].push(connection.source)
  }

  for edit list in outputs { sort_distinct(edit list) }
  for edit list in inputs { sort_distinct(edit list) }
  if brain.connection_count() != outputs.sum(list => list.size) { panic("the count is wrong") }

  var rng = random.new(2)
  for at, targets in outputs {
    neuron = u32(at)
    if brain.outputs(neuron) != targets { panic("wrong outputs for {neuron}") }
    if brain.inputs(neuron) != inputs[at] { panic("wrong inputs for {neuron}") }

    // The inputs are tried too, since they'd be reported if a direction were mixed up.
    for other in targets + inputs[at] + [u32(rng.below(neuron_count))] {
      if brain.has_connection(neuron, other) != targets.has(other) {
        panic("wrong check from {neuron} to {other}")
      }
    }
  }
}

fn sort_distinct(edit neurons: List<Neuron>) {
  neurons.sort()
  neurons.dedup()
}
