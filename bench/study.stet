// Times a researcher's run over six brains: each is built, and then asked for the inputs and the
// outputs of 50,000 neurons, and about a million pairs. The argument is the number of runs.
//
// A digest of the answers goes to standard output, so that two builds can be compared, and the
// times go to standard error.
import random
import ../fixtures/brains { loose, scattered, usual }
import ../synthetic
import ../wiring { Connection, Neuron, Wiring }

const neuron_count = usual.neuron_count

data Times { build: Duration = 0s, lists: Duration = 0s, checks: Duration = 0s }

fn main() {
  runs = Env.args().first()?.to_int() else 3
  var total = 0s
  for seed, anatomy in [usual, usual, usual, usual, loose, scattered] {
    connections = synthetic.connections(anatomy, seed)
    var rng = random.new(100 + seed), times = Times {}
    neurons = List.filled_by(50_000, _ => any_neuron(edit rng))
    var pairs = List.filled_by(1_000_000, at => if at % 2 == 0 {
      connections[rng.below(connections.size)]
    } else {
      Connection { source: any_neuron(edit rng), target: any_neuron(edit rng) }
    })

    rng.shuffle(edit pairs)
    for _ in 0..runs { study(connections, neurons, pairs, edit times) }
    (build, lists, checks) = (times.build / runs, times.lists / runs, times.checks / runs)
    Log.line("brain {seed}: build {build.ms()} ms, lists {lists.ms()} ms, checks {checks.ms()} ms")
    total += times.build + times.lists + times.checks
  }

  Log.line("{(total / runs).ms()} ms a run")
}

fn any_neuron(edit rng: random.Rng) -> Neuron { u32(rng.below(neuron_count)) }

fn study(connections: [Connection], neurons: [Neuron], pairs: [Connection], edit times: Times) {
  start = Clock.monotonic()
  brain = Wiring.new(neuron_count, connections)
  built = Clock.monotonic()

  var digest: u64 = 0
  for neuron in neurons {
    digest = mixed(mixed(digest, brain.inputs(neuron)), brain.outputs(neuron))
  }

  listed = Clock.monotonic()
  found = pairs.count(pair => brain.has_connection(pair.source, pair.target))
  times.checks += Clock.monotonic() - listed
  times.lists += listed - built
  times.build += built - start
  Console.print("{brain.connection_count()} connections, lists {digest.hex(16)}, {found} found")
}

fn mixed(digest: u64, neurons: [Neuron]) -> u64 {
  var sum: u64 = 0
  for at, neuron in neurons { sum = sum +% (u64(neuron) ^ u64(at)) }
  digest *% 31 +% sum
}
