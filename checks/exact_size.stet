// Checks the exact size of one full-size brain with ids, which almost any change to the neurons'
// order would shift.
import ../by_id { IdConnection, IdWiring }
import ../synthetic { Anatomy }

fn main() {
  ids = List.filled_by(100_000, n => 720575940600000000 + u64(7919 * n % 100_000))
  numbered = synthetic.connections(Anatomy { neuron_count: 100_000, synapse_count: 5_000_000 }, 1)
  brain = IdWiring.new(ids, numbered.map(each => IdConnection {
    source: ids[each.source],
    target: ids[each.target],
  }))

  if brain.connection_count() != 3_451_577 { panic("the count of connections is wrong") }
  if brain.tree_bytes() != 2_071_720 { panic("the tree's size has changed") }
  if brain.id_bytes() != 1_200_000 { panic("the ids' size has changed") }
}
