// Measures the brains of main.stet under random ids.
import random
import ../by_id { IdConnection, IdWiring }
import ../synthetic { Anatomy }
import ../wiring { Wiring }

const neuron_count = 100_000
const usual = Anatomy { neuron_count, synapse_count: 5_000_000 }

fn main() {
  report("isolated clusters", Anatomy { ..usual, tract_share: 0.0, stray_share: 0.0 })
  report("tight clusters", usual)
  report("loose clusters", Anatomy { ..usual, cluster_size: 1000, stray_share: 0.1 })
  report("scattered", Anatomy { ..usual, tract_share: 0.0, stray_share: 1.0 })
}

fn report(name: Str, anatomy: Anatomy) {
  var rng = random.new(2)
  ids = List.filled_by(neuron_count, _ => rng.next())
  numbered = synthetic.connections(anatomy, 1)
  connections =
    numbered.map(each => IdConnection { source: ids[each.source], target: ids[each.target] })
  start = Clock.monotonic()
  brain = IdWiring.new(ids, connections)
  Console.print("{name}: built in {(Clock.monotonic() - start).ms()} ms")

  bits = F64(8 * brain.tree_bytes()) / F64(brain.connection_count())
  Console.print("  tree: {brain.tree_bytes().with_commas()} bytes, {bits.to_fixed(2)} bits each")
  Console.print("  numbered: {Wiring.new(neuron_count, numbered).size_in_bytes().with_commas()}")
  time("outputs", _ => brain.outputs(ids[rng.below(neuron_count)]).size)
  time("inputs", _ => brain.inputs(ids[rng.below(neuron_count)]).size)
  time("check", at => Int(brain.has_connection(connections[at].source, connections[at].target)))
}

// Printing how much was found keeps the compiler from dropping the work.
fn time<E>(name: Str, ask: fn(Int) -> Int fails E) fails E {
  start = Clock.monotonic()
  var found = 0
  for at in 0..neuron_count { found += ask(at) }
  nanoseconds = (Clock.monotonic() - start).micros() * 1000 / neuron_count
  Console.print("  {name}: {nanoseconds.with_commas()} ns a call, {found.with_commas()} found")
}
