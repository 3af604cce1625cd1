// Times brains that are unlike the usual ones, so that tuning for those doesn't slow these.
import random
import ./timing { time }
import ../fixtures/brains { anywhere, link }
import ../wiring { Connection, Wiring }

fn main() {
  var rng = random.new(1)
  report("tiny", 20, anywhere(20, 50, edit rng), runs: 20_000)
  report("a worm", 302, anywhere(302, 7000, edit rng), runs: 500)
  report("nearly full", 1500, anywhere(1500, 5_000_000, edit rng), runs: 3)
  report("a million neurons", 1_000_000, anywhere(1_000_000, 5_000_000, edit rng), runs: 3)
  report("every possible neuron", 1 << 32, anywhere(1 << 32, 1_000_000, edit rng), runs: 3)
  report("a chain", 1_000_000, List.filled_by(999_999, at => link(at, at + 1)), runs: 3)
  report("one hub", 1_000_000, List.filled_by(1_000_000, at => link(7, at)), runs: 3)
}

fn report(name: Str, neuron_count: Int, connections: [Connection], runs: Int) {
  brain = Wiring.new(neuron_count, connections)
  Console.print("{name}: {brain.size_in_bytes().with_commas()} bytes")
  time("build", runs, _ => Wiring.new(neuron_count, connections).connection_count())

  var rng = random.new(2)
  pairs = List.filled_by(100_000, _ => connections[rng.below(connections.size)])
  time("both lists", 100 * runs.isqrt(), at => {
    brain.outputs(pairs[at].source).size + brain.inputs(pairs[at].target).size
  })

  time("check", pairs.size, at => Int(brain.has_connection(pairs[at].source, pairs[at].target)))
}
