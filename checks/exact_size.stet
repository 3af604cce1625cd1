// Checks the exact size of one full-size brain with ids, which almost any change to the neurons'
// order would shift.
import ../by_id { IdWiring }
import ../fixtures/brains { usual, with_ids }
import ../synthetic

fn main() {
  ids = List.filled_by(usual.neuron_count, n => 720575940600000000 + u64(7919 * n % 100_000))
  brain = IdWiring.new(ids, with_ids(synthetic.connections(usual, 1), ids))
  if brain.connection_count() != 3_451_577 { panic("the count of connections is wrong") }
  if brain.tree_bytes() != 2_071_720 { panic("the tree's size has changed") }
  if brain.id_bytes() != 1_200_000 { panic("the ids' size has changed") }
}
