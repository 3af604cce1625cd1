// Builds one brain, and checks that this takes no more memory than the README says. It reads the
// process's peak, so each brain needs a run of its own.
//
// The arguments are a Brain's name, "ids" and an IdBrain's name, or a region's side and the size of
// a list that falls in it.
import random
import unix { Process }
import ../by_id { IdConnection, IdWiring }
import ../fixtures/brains { link, random_ids }
import ../wiring { Connection, NeuronCount, Wiring }

// The connections are scattered within clusters, which fill the first `wired` neurons. `item_bytes`
// is what the README allows for each item of the list.
table Brain | neuron_count: NeuronCount | wired: Size | cluster: Size | list_size: Size
    | item_bytes: Int {
  scattered         | 100_000 | 100_000 | 100_000 | 5_000_000 | 5
  nearly_full       | 1500    | 1500    | 1500    | 5_000_000 | 5
  short_list        | 1 << 32 | 1 << 32 | 1 << 32 | 65_535    | 9
  sparse            | 1 << 22 | 1 << 22 | 1 << 22 | 65_536    | 5
  widest_regions    | 1 << 22 | 1 << 22 | 1 << 22 | 5_000_000 | 5
  huge              | 1 << 32 | 1 << 32 | 1 << 32 | 5_000_000 | 9
  one_sorted_region | 1 << 22 | 8000    | 8000    | 5_000_000 | 15
  one_marked_region | 1 << 20 | 1 << 14 | 1 << 14 | 5_000_000 | 18
  one_huge_region   | 1 << 32 | 300     | 300     | 5_000_000 | 19
  clustered         | 270_000 | 270_000 | 60      | 9_000_000 | 5
}

// Only the first `sources` of a cluster feed any, so if those are few, they're hubs.
table IdBrain      | neuron_count: Size | cluster: Size | sources: Size | list_size: Size {
  clustered        | 100_000            | 50            | 50            | 5_000_000
  scattered        | 100_000            | 100_000       | 100_000       | 5_000_000
  half_empty_lists | 70_000             | 70_000        | 70_000        | 5_250_000
  nearly_full      | 1500               | 1500          | 1500          | 5_000_000
  sparse           | 1_000_000          | 10            | 10            | 2_000_000
  unwired          | 1_000_000          | 1             | 1             | 0
  many_hubs        | 70_000             | 70_000        | 5000          | 5_250_000
  regional_hubs    | 100_000            | 1000          | 50            | 5_000_000
  sparse_hubs      | 1_000_000          | 100           | 2             | 2_000_000
}

// What the README allows a build with ids, for each item of the list and each of the roster.
const id_item_bytes = 30
const id_roster_bytes = 200

// This is for four cores.
const fixed_bytes = 8_000_000

const regions_across = 64

// An item may take 5 bytes, and 13 more while its region is being built.
const lopsided_item_bytes = 18

fn main() {
  match Env.args() {
    [name] => {
      brain = Brain.from_name(name.text()) else panic("there's no such brain")
      connections = in_clusters(brain.wired, brain.cluster, brain.list_size)
      check(brain.name, brain.neuron_count, connections, brain.item_bytes)
    }
    [first, name] if first.text() == "ids" => {
      check_ids(IdBrain.from_name(name.text()) else panic("there's no such brain"))
    }
    [first, second] => {
      side = first.to_int() else panic("the side isn't a number")
      list_size = second.to_int() else panic("the list's size isn't a number")
      name = "{list_size} in a region of side {side}"
      check(name, regions_across * side, in_clusters(side, side, list_size), lopsided_item_bytes)
    }
    else => list_brains()
  }
}

// How a region is built depends on its side and on how crowded it is, so both are swept.
fn list_brains() {
  for brain in Brain.all { Console.print(brain.name) }
  for brain in IdBrain.all { Console.print("ids {brain.name}") }
  for side_bits in 10..=16 {
    for size_bits in 16..=24 { Console.print("{1 << side_bits} {1 << size_bits}") }
  }
}

fn check(name: Str, neuron_count: NeuronCount, connections: [Connection], item_bytes: Int) {
  before = peak_bytes()
  tree_bytes = Wiring.new(neuron_count, connections).size_in_bytes()
  judge(name, peak_bytes() - before, item_bytes * connections.size, tree_bytes)
}

fn check_ids(brain: IdBrain) {
  var rng = random.new(1)
  ids = random_ids(brain.neuron_count, edit rng)
  connections = List.filled_by(brain.list_size, _ => {
    drawn = rng.below(brain.neuron_count)
    first = drawn / brain.cluster * brain.cluster
    (source, target) = (first + (drawn - first) % brain.sources, first + rng.below(brain.cluster))
    IdConnection { source: ids[source], target: ids[target] }
  })

  before = peak_bytes()
  tree_bytes = IdWiring.new(ids, connections).tree_bytes()
  working_bytes = id_item_bytes * connections.size + id_roster_bytes * ids.size
  judge("{brain.name} with ids", peak_bytes() - before, working_bytes, tree_bytes)
}

fn judge(name: Str, taken: Int, working_bytes: Int, tree_bytes: Int) {
  allowed = working_bytes + 2 * tree_bytes + fixed_bytes
  Console.print("{name}: {taken.with_commas()} bytes of {allowed.with_commas()}")
  if taken > allowed { panic("the build took too much memory") }
  if taken < tree_bytes { panic("the peak wasn't measured") }
}

fn in_clusters(wired: Size, cluster: Size, list_size: Size) -> List<Connection> {
  var rng = random.new(1)
  List.filled_by(list_size, _ => {
    source = rng.below(wired)
    link(source, source / cluster * cluster + rng.below(cluster))
  })
}

fn peak_bytes() -> Int {
  :ok(_, _, peak) = Process.resource_usage() else panic("the peak can't be read")
  peak
}
