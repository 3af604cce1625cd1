// Measures the tree on brains of a hundred thousand neurons, from tightly clustered to scattered.
import random
import ../fixtures/brains { anywhere, isolated, loose, scattered, usual }
import ../synthetic { Anatomy }
import ../wiring { Connection, Wiring }

fn main() {
  report("isolated clusters", isolated)
  report("tight clusters", usual)
  report("loose clusters", loose)
  report("scattered", scattered)
}

fn report(name: Str, anatomy: Anatomy) {
  connections = synthetic.connections(anatomy, 1)
  start = Clock.monotonic()
  brain = Wiring.new(anatomy.neuron_count, connections)
  build_time = Clock.monotonic() - start
  bits = F64(8 * brain.size_in_bytes()) / F64(brain.connection_count())
  Console.print("{name}: {brain.connection_count().with_commas()} connections")
  Console.print("  {bits.to_fixed(2)} bits each, built in {build_time.ms()} ms")

  var rng = random.new(2)
  present = connections[..1_000_000]
  arbitrary = anywhere(anatomy.neuron_count, present.size, edit rng)
  time("outputs", arbitrary[..20_000], pair => brain.outputs(pair.source).size)
  time("inputs", arbitrary[..20_000], pair => brain.inputs(pair.target).size)
  time(
    "check of a connection",
    present,
    pair => Int(brain.has_connection(pair.source, pair.target)),
  )
  time("check of any pair", arbitrary, pair => Int(brain.has_connection(pair.source, pair.target)))
}

// Printing how much was found keeps the compiler from dropping the work.
fn time<E>(name: Str, pairs: [Connection], ask: fn(Connection) -> Int fails E) fails E {
  start = Clock.monotonic()
  var found = 0
  for pair in pairs { found += ask(pair) }
  nanoseconds = (Clock.monotonic() - start).micros() * 1000 / pairs.size
  Console.print("  {name}: {nanoseconds.with_commas()} ns a call, {found.with_commas()} found")
}
