// Translates between a researcher's ids and the numbers that the tree knows neurons by.

import ./arrangement { is_order }
import ./connection { Neuron }

pub type Id = u64

// A connection or a question named an id that isn't on the roster.
pub data UnknownId { id: Id }

pub UnknownId is Shown {
  fn text(self) -> LogLine { "there is no neuron with the id {@id}" }
}

pub type Roster {
  pub readonly ids: List<Id>,  // Item n is the id of neuron n.
  by_id: List<Neuron>,         // The neurons, in ascending order of id.
}
  claim @by_id.size == @ids.size <= 1 << 32, every neuron in @by_id { neuron < @ids.size }
  // No two neurons share an id, and a search can find each of them.
  claim @ids.all_distinct(id => id), every neuron in 0..@ids.size { @by_id.has(u32(neuron)) }
  claim @by_id.strictly_sorted((a, b) => @ids[a] < @ids[b])

// Whether each id can have a number.
pub fn can_number(ids: [Id]) -> Bool { ids.size <= 1 << 32 or distinct(ids).size <= 1 << 32 }

// Returns the ids in ascending order and once each, so that their order and repeats leave no trace.
pub fn distinct(ids: [Id]) -> List<Id> {
  claim result.size <= ids.size, result.all_distinct(id => id)
  claim every id: Id { result.has(id) == ids.has(id) }

  var ascending = ids.sorted()
  ascending.dedup()
  ascending
}

// Gives the number n to item n.
pub fn Roster.new(take ids: List<Id>) -> Roster {
  proved require ids.size <= 1 << 32, ids.all_distinct(id => id)
  claim result.ids == old ids

  by_id = ids.sorted_indexes((a, b) => a < b).map(at => u32(at))
  Roster { ids, by_id }
}

// Gives the number n to the neuron that's item n of `order`.
pub fn Roster.rearranged(self, order: [Int]) -> Roster {
  proved require is_order(order, @ids.size)
  claim result.ids.size == @ids.size, every at, neuron in order { result.ids[at] == @ids[neuron] }
  claim every id: Id { result.ids.has(id) == @ids.has(id) }

  Roster.new(order.map(neuron => @ids[neuron]))
}

pub fn Roster.number_of(self, id: Id) -> Neuron fails UnknownId {
  claim fails == not @ids.has(id)
  claim if fails UnknownId(refusal) { refusal.id == id }
  claim if succeeds { result < @ids.size and @ids[result] == id }

  at = @by_id.partition_point(neuron => @ids[neuron] < id)
  if @by_id.get(at) is some(neuron) and @ids[neuron] == id { return neuron }
  fail UnknownId { id }
}

// Returns the ids of some distinct neurons, in ascending order.
pub fn Roster.ids_of(self, neurons: [Neuron]) -> List<Id> {
  proved require every neuron in neurons { neuron < @ids.size }
  proved require every at in 1..neurons.size { neurons[at - 1] < neurons[at] }
  claim every id: Id {
    result.has(id) == any neuron in neurons { @ids[neuron] == id }
  }

  claim every at in 1..result.size { result[at - 1] < result[at] }

  neurons.map(neuron => @ids[neuron]).sorted()
}

pub fn Roster.size_in_bytes(self) -> Int { 8 * @ids.size + 4 * @by_id.size }
