// Measures the brains of main.stet under random ids, and then some that are harder to arrange.
import random
import ./timing { time }
import ../by_id { IdWiring }
import ../fixtures/brains { isolated, link, loose, random_ids, scattered, usual, with_ids }
import ../fixtures/regional { RegionalAnatomy }
import ../synthetic { Anatomy }
import ../wiring { Connection, NeuronCount, Wiring }

const layer_size = 64
const layer_count = 1562
const calls = 100_000

fn main() {
  generate("isolated clusters", isolated)
  generate("tight clusters", usual)
  generate("loose clusters", loose)
  generate("scattered", scattered)
  for region_size in [1000, 400] {
    with_hubs = regional.connections(RegionalAnatomy { region_size }, 1)
    report("hubs in regions of {region_size}", usual.neuron_count, with_hubs)
  }

  report("a ring of layers", layer_count * layer_size, ring_of_layers())
  generate("all in tracts", Anatomy { ..usual, tract_share: 1.0, stray_share: 0.0 })
  for neuron_count in [1_000_000, 5_000_000] {
    generate("{neuron_count.with_commas()} neurons", Anatomy { ..usual, neuron_count })
  }
}

// Half of the pairs from each layer to the next are wired.
fn ring_of_layers() -> List<Connection> {
  var rng = random.new(1), links = List<Connection>()
  for source in 0..layer_count * layer_size {
    next = (source / layer_size + 1) % layer_count * layer_size
    for target in next..next + layer_size {
      if rng.chance(0.5) { links.push(link(source, target)) }
    }
  }

  links
}

fn generate(name: Str, anatomy: Anatomy) {
  report(name, anatomy.neuron_count, synthetic.connections(anatomy, 1))
}

fn report(name: Str, neuron_count: NeuronCount, numbered: [Connection]) {
  var rng = random.new(2)
  ids = random_ids(neuron_count, edit rng)
  connections = with_ids(numbered, ids)
  start = Clock.monotonic()
  brain = IdWiring.new(ids, connections)
  Console.print("{name}: built in {(Clock.monotonic() - start).ms()} ms")

  print_size("tree", brain.tree_bytes(), brain.connection_count())
  print_size(
    "numbered",
    Wiring.new(neuron_count, numbered).size_in_bytes(),
    brain.connection_count(),
  )
  time("outputs", calls, _ => brain.outputs(ids[rng.below(neuron_count)]).size)
  time("inputs", calls, _ => brain.inputs(ids[rng.below(neuron_count)]).size)
  time("check", calls, at => {
    Int(brain.has_connection(connections[at].source, connections[at].target))
  })
}

fn print_size(name: Str, bytes: Int, connection_count: Size) {
  bits = F64(8 * bytes) / F64(connection_count)
  Console.print("  {name}: {bytes.with_commas()} bytes, {bits.to_fixed(2)} bits each")
}
