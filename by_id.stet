// Holds a brain whose neurons have ids of their own, such as 720575940600000001. Questions, answers
// and refusals all use those ids.
//
// Inside is a numbered brain, and a roster that translates to and from its numbers. Those are
// chosen from the wiring, to keep neurons that are wired together close.

pub module

must not panic

part proofs/by_id

import parallel
import ./arrangement { is_order }
import ./endings { has_ending, is_ending, is_the_problem }
import ./model/lists
import ./roster as rosters { Roster }
import ./wiring { Connection, Neuron, NeuronCount, Wiring }

pub type Id = rosters.Id
pub type UnknownId = rosters.UnknownId
pub type BadEnding = endings.BadEnding
pub type EndingProblem = endings.EndingProblem

// The source feeds the target. A neuron may feed itself.
pub data IdConnection { source: Id, target: Id }

pub type IdWiring {
  pub readonly neuron_count: NeuronCount,
  neurons: Roster,
  numbered: Wiring,

  // What the brain was built from. Claims can read these, but they take no memory.
  pub readonly roster: ProofOnly<List<Id>>,
  pub readonly connections: ProofOnly<List<IdConnection>>,
}
  // Each id on the roster is a neuron, and no other id is.
  claim every id: Id { @neurons.ids.has(id) == @roster.has(id) }
  claim @neuron_count == @neurons.ids.size, @neuron_count == @numbered.neuron_count
  claim @neuron_count == distinct_count(@roster)
  // The numbered brain holds the list, and nothing else.
  claim are_numbered(@connections, @neurons.ids, @numbered.connections)

// Whether `numbered` is the same list, if neuron n has item n of `ids`.
spec fn are_numbered(connections: [IdConnection], ids: [Id], numbered: [Connection]) -> Bool {
  numbered.size == connections.size and every at, each in numbered {
    each.source < ids.size
      and each.target < ids.size
      and connections[at] == IdConnection { source: ids[each.source], target: ids[each.target] }
  }
}

// This gives importers the term for their own claims.
pub spec fn distinct_count<T: Exact + Equal>(items: [T]) -> Int { lists.distinct_count(items) }

// The first id in the list that isn't on the roster, taking a source before its target.
pub spec fn first_unknown(roster: [Id], connections: [IdConnection]) -> Id? {
  at = connections.find_where(each => not roster.has(each.source) or not roster.has(each.target))
    else return none
  IdConnection { source, target } = connections[at]
  if roster.has(source) { target } else { source }
}

// The roster's ids are the brain's neurons, wired or not, and there can be up to 2^32 of them. Both
// lists may come in any order, and an item that's repeated counts once.
pub fn IdWiring.new(roster: [Id], connections: [IdConnection]) -> IdWiring fails UnknownId {
  require rosters.can_number(roster)
  claim terminates
  claim fails == connections.any(each => not roster.has(each.source) or not roster.has(each.target))
  claim if fails UnknownId(refusal) { refusal.id == first_unknown(roster, connections) }
  claim if succeeds {
    result.roster == roster and result.connections == connections
  }

  ascending = Roster.new(rosters.distinct(roster))
  var links = number(connections, ascending)
  order = arrangement.order_for(ascending.ids.size, links)
  neurons = ascending.rearranged(order)
  renumber(edit links, order)
  proof members_count_the_items(neurons.ids, roster, roster.size)
  numbered = Wiring.new(neurons.ids.size, links) catch _ { never }
  IdWiring {
    neuron_count: numbered.neuron_count,
    neurons,
    numbered,
    roster: proof_only(roster),
    connections: proof_only(connections),
  }
}

fn number(connections: [IdConnection], neurons: Roster) -> List<Connection> fails UnknownId {
  spec unknown = first_unknown(neurons.ids, connections)

  claim fails == (unknown is not none)
  claim if fails UnknownId(refusal) { refusal.id == unknown }
  claim if succeeds { are_numbered(connections, neurons.ids, result) }

  parallel.map(connections, each => Connection {
    source: neurons.number_of(each.source),
    target: neurons.number_of(each.target),
  })
}

// Gives the number n to the neuron that's item n of `order`.
fn renumber(edit links: [Connection], order: [Int]) {
  proved require order.size <= 1 << 32, is_order(order, order.size)
  proved require every each in links { max(each.source, each.target) < order.size }
  claim every at, each in links {
    order.get(each.source) == Int((old links)[at].source)
      and order.get(each.target) == Int((old links)[at].target)
  }

  var new_numbers = List.filled(order.size, Neuron(0))
  for at, neuron in order { new_numbers[neuron] = u32(at) }

  prove every neuron, at in new_numbers { order.has(neuron) and order.get(at) == neuron }
  for edit each in links {
    each = Connection { source: new_numbers[each.source], target: new_numbers[each.target] }
  }
}

// Returns the neurons that this one feeds, in ascending order of id and once each.
pub fn IdWiring.outputs(self, id: Id) -> List<Id> fails UnknownId {
  claim terminates
  claim fails == not @roster.has(id)
  claim if fails UnknownId(refusal) { refusal.id == id }
  claim if succeeds {
    every target: Id {
      result.has(target) == @connections.has(IdConnection { source: id, target })
    }
  }

  claim if succeeds {
    every at in 1..result.size { result[at - 1] < result[at] }
  }

  neuron = @neurons.number_of(id)
  proof links_are_the_connections(@connections, @neurons.ids, @numbered.connections)
  @neurons.ids_of(@numbered.outputs(neuron) catch _ { never })
}

// Returns the neurons that feed this one, in ascending order of id and once each.
pub fn IdWiring.inputs(self, id: Id) -> List<Id> fails UnknownId {
  claim terminates
  claim fails == not @roster.has(id)
  claim if fails UnknownId(refusal) { refusal.id == id }
  claim if succeeds {
    every source: Id {
      result.has(source) == @connections.has(IdConnection { source, target: id })
    }
  }

  claim if succeeds {
    every at in 1..result.size { result[at - 1] < result[at] }
  }

  neuron = @neurons.number_of(id)
  proof links_are_the_connections(@connections, @neurons.ids, @numbered.connections)
  @neurons.ids_of(@numbered.inputs(neuron) catch _ { never })
}

// Whether the source feeds the target directly.
pub fn IdWiring.has_connection(self, source: Id, target: Id) -> Bool fails UnknownId {
  claim terminates
  claim fails == (not @roster.has(source) or not @roster.has(target))
  claim if fails UnknownId(refusal) {
    refusal.id == if @roster.has(source) { target } else { source }
  }

  claim if succeeds { result == @connections.has(IdConnection { source, target }) }

  (from, to) = (@neurons.number_of(source), @neurons.number_of(target))
  @numbered.has_connection(from, to) catch _ { never }
}

// Returns the id that ends in these 1 to 20 digits, when it's written in decimal with no zeros in
// front. It's refused if several ids do, even if the digits are the whole of one of them.
pub fn IdWiring.id_ending_in(self, text: Str) -> Id fails BadEnding {
  claim terminates
  claim if succeeds {
    is_ending(text) and @roster.has(result) and has_ending(result, text)
  }

  // The text could never have meant another neuron.
  claim if succeeds {
    every id in @roster { id == result or not has_ending(id, text) }
  }

  claim if fails BadEnding(refusal) {
    refusal.text == text and is_the_problem(refusal.problem, @roster, text)
  }

  endings.find(@neurons.ids, text)
}

// The number of distinct connections.
pub fn IdWiring.connection_count(self) -> Size {
  claim result == distinct_count(@connections)

  @numbered.connection_count()
}

// The memory that the brain takes, which is the sum of the two sizes below. Like a numbered
// brain's, it leaves out the fixed-size records that point to that memory.
pub fn IdWiring.size_in_bytes(self) -> Int { @tree_bytes() + @id_bytes() }

// The memory that the tree's bits and its counting index take.
pub fn IdWiring.tree_bytes(self) -> Int { @numbered.size_in_bytes() }

// The memory that's kept to translate ids.
pub fn IdWiring.id_bytes(self) -> Int {
  claim result == 12 * @neuron_count

  @neurons.size_in_bytes()
}
