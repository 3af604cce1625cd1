// Builds full-size brains under random ids, and checks their sizes, their times and the answers for
// every neuron.
import parallel
import random
import ../by_id { Id, IdWiring }
import ../fixtures/brains { isolated, link, loose, random_ids, scattered, usual, with_ids }
import ../fixtures/regional { RegionalAnatomy }
import ../synthetic { Anatomy }
import ../wiring { Connection, Wiring }

const neuron_count = usual.neuron_count

// The sizes of these brains' trees under the generator's own numbers, with seed 1. They're written
// out so that the limits below don't grow if a numbered tree does.
const usual_bytes = 2_098_420
const isolated_bytes = 1_093_792
const loose_bytes = 8_804_604
const giant_bytes = 2_203_380

// What README.md allows those brains under ids.
fn a_tenth_over(bytes: Int) -> Int { bytes * 11 / 10 }

fn bytes_for(count: Size, bits_each: Int) -> Int { count * bits_each / 8 }

fn main() {
  clustered = synthetic.connections(usual, 1)
  if Wiring.new(neuron_count, clustered).size_in_bytes() != usual_bytes {
    panic("the numbered brain's size has changed")
  }

  check("usual", clustered, 3_451_577, a_tenth_over(usual_bytes))
  check("isolated", synthetic.connections(isolated, 1), 3_171_107, a_tenth_over(isolated_bytes))
  check("loose", synthetic.connections(loose, 1), 4_881_385, a_tenth_over(loose_bytes))
  check("giant", clustered + giants(1), 3_651_498, a_tenth_over(giant_bytes))

  // No order helps scattered wiring, so it gets the 28 bits that full_size.stet gives it numbered.
  most_bytes = bytes_for(scattered.synapse_count, bits_each: 28)
  check("scattered", synthetic.connections(scattered, 1), 4_998_036, most_bytes)

  // These are tightly clustered in ways that the generator's brains aren't.
  check("feed-forward", feed_forward(50, 50), 2_500_000, bytes_for(2_500_000, bits_each: 2))
  check("local giants", feed_forward(10, 4990), 998_000, bytes_for(998_000, bits_each: 2))

  // Here a neuron has more links with the giants than with its own cluster.
  crowded = synthetic.connections(Anatomy { ..usual, synapse_count: 1_000_000 }, 1) + giants(20)
  numbered = Wiring.new(neuron_count, crowded)
  check("many giants", crowded, numbered.connection_count(), a_tenth_over(numbered.size_in_bytes()))

  check_order_and_repeats(clustered)

  // NOTES.md gives the limit for these.
  for region_size in [1000, 400] {
    for seed in 1..=3 {
      with_hubs = regional.connections(RegionalAnatomy { region_size }, seed)
      count = Wiring.new(neuron_count, with_hubs).connection_count()
      check("regions of {region_size}", with_hubs, count, bytes_for(count, bits_each: 5), seed)
    }
  }

  check_order_and_repeats(regional.connections(RegionalAnatomy { region_size: 1000 }, 1))
}

// Each of the first neurons feeds every neuron, and is fed by every neuron.
fn giants(count: Size) -> List<Connection> {
  var connections = List<Connection>()
  for giant in 0..count {
    for other in 0..neuron_count { connections.extend([link(giant, other), link(other, giant)]) }
  }

  connections
}

// In each cluster, all of the first neurons feed all of the rest.
fn feed_forward(source_count: Size, target_count: Size) -> List<Connection> {
  var connections = List<Connection>()
  for first in 0..neuron_count by source_count + target_count {
    for source in first..first + source_count {
      for at in 0..target_count { connections.push(link(source, first + source_count + at)) }
    }
  }

  connections
}

// Item n is the id of the generator's neuron n.
fn ids_for(seed: Int = 2) -> List<Id> {
  var rng = random.new(seed)
  random_ids(neuron_count, edit rng)
}

fn shuffled(take ids: List<Id>) -> List<Id> {
  var rng = random.new(3)
  rng.shuffle(edit ids)
  ids
}

fn check(
  name: Str,
  numbered: [Connection],
  connection_count: Size,
  most_bytes: Int,
  id_seed: Int = 2,
) {
  ids = ids_for(id_seed)
  (roster, connections) = (shuffled(ids), with_ids(numbered, ids))
  start = Clock.monotonic()
  brain = IdWiring.new(roster, connections)
  built = Clock.monotonic()
  found = roster.sum(id => brain.outputs(id).size + brain.inputs(id).size)
  list_time = (Clock.monotonic() - built) / (2 * neuron_count)
  Console.print(
    "{name}: {brain.tree_bytes()} bytes, built in {built - start}, lists in {list_time}"
  )

  if built - start > 20s { panic("the build was too slow") }
  if list_time > 100us { panic("the lists were too slow") }
  if brain.tree_bytes() > most_bytes { panic("the tree is too large") }
  if brain.id_bytes() > 16 * neuron_count { panic("the ids take too much") }
  if brain.neuron_count != neuron_count { panic("the count of neurons is wrong") }
  if brain.connection_count() != connection_count or found != 2 * connection_count {
    panic("the count of connections is wrong")
  }

  check_answers(brain, numbered, ids)
}

fn check_order_and_repeats(numbered: [Connection]) {
  ids = ids_for()
  (roster, connections) = (shuffled(ids), with_ids(numbered, ids))
  brain = IdWiring.new(roster, connections)
  again = IdWiring.new(roster.reversed().repeat(2), connections.reversed().repeat(2))
  if figures(again) != figures(brain) { panic("order or repeats changed a count or a size") }
  check_answers(again, numbered, ids)
}

fn figures(brain: IdWiring) -> [Int; 5] {
  [
    brain.neuron_count,
    brain.connection_count(),
    brain.size_in_bytes(),
    brain.tree_bytes(),
    brain.id_bytes(),
  ]
}

fn check_answers(brain: IdWiring, numbered: [Connection], ids: [Id]) {
  var outputs = List.filled(neuron_count, List<Id>())
  var inputs = List.filled(neuron_count, List<Id>())
  for each in numbered {
    outputs[each.source].push(ids[each.target])
    inputs[each.target].push(ids[each.source])
  }

  parallel.each_index(neuron_count, neuron => {
    id = ids[neuron]
    (targets, sources) = (Set.of(outputs[neuron]), Set.of(inputs[neuron]))
    if brain.outputs(id) != targets.keys().sorted() { panic("wrong outputs for {id}") }
    if brain.inputs(id) != sources.keys().sorted() { panic("wrong inputs for {id}") }

    // The inputs are tried too, since they'd be reported if a direction were mixed up.
    for other in targets.keys() + sources.keys() + [ids[neuron_count - 1 - neuron]] {
      if brain.has_connection(id, other) != targets.has(other) {
        panic("wrong check from {id} to {other}")
      }
    }
  })
}
