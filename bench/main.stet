// Measures the tree on brains of a hundred thousand neurons, from tightly clustered to scattered.
import random
import ./timing { time }
import ../fixtures/brains { anywhere, isolated, loose, scattered, usual }
import ../synthetic { Anatomy }
import ../wiring { Connection, Wiring }

fn main() {
  report("isolated clusters", isolated)
  report("tight clusters", usual)
  report("loose clusters", loose)
  report("scattered", scattered)
}

fn report(name: Str, anatomy: Anatomy) {
  connections = synthetic.connections(anatomy, 1)
  start = Clock.monotonic()
  brain = Wiring.new(anatomy.neuron_count, connections)
  build_time = Clock.monotonic() - start
  bits = F64(8 * brain.size_in_bytes()) / F64(brain.connection_count())
  Console.print("{name}: {brain.connection_count().with_commas()} connections")
  Console.print("  {bits.to_fixed(2)} bits each, built in {build_time.ms()} ms")

  var rng = random.new(2)
  present = connections[..1_000_000]
  arbitrary = anywhere(anatomy.neuron_count, present.size, edit rng)
  time("outputs", 20_000, at => brain.outputs(arbitrary[at].source).size)
  time("inputs", 20_000, at => brain.inputs(arbitrary[at].target).size)
  time_checks("check of a connection", brain, present)
  time_checks("check of any pair", brain, arbitrary)
}

fn time_checks(name: Str, brain: Wiring, pairs: [Connection]) {
  time(name, pairs.size, at => Int(brain.has_connection(pairs[at].source, pairs[at].target)))
}
