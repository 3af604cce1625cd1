import ./fixtures/brains { with_ids }
import ./synthetic { Anatomy }

const a: Id = 720575940600000001
const b: Id = 720575940600000002
const c: Id = 4294967301
const z: Id = 18446744073709551615

fn link(source: Id, target: Id) -> IdConnection { IdConnection { source, target } }

fn five_neurons() -> IdWiring {
  connections = [link(b, 5), link(a, 5), link(c, 5), link(5, a), link(b, 5), link(a, a)]
  IdWiring.new([b, 5, a, c, 9], connections)
}

// Compares every answer with a plain search of the list.
fn expect_plain_answers(roster: [Id], connections: [IdConnection]) {
  brain = IdWiring.new(roster, connections)
  expect brain.neuron_count == Set.of(roster).size
  expect brain.connection_count() == Set.of(connections).size
  for id in roster {
    outputs = connections.filter(each => each.source == id).map(each => each.target)
    inputs = connections.filter(each => each.target == id).map(each => each.source)
    expect brain.outputs(id) == Set.of(outputs).keys().sorted()
    expect brain.inputs(id) == Set.of(inputs).keys().sorted()
    for other in roster { expect brain.has_connection(id, other) == outputs.has(other) }
  }
}

test "answers use the roster's ids, in ascending order and once each" {
  brain = five_neurons()
  expect brain.neuron_count == 5 and brain.connection_count() == 5
  expect brain.inputs(5) == [c, a, b] and brain.outputs(5) == [a]
  expect brain.inputs(a) == [5, a] and brain.outputs(a) == [5, a]
  expect brain.inputs(9).is_empty() and brain.outputs(9).is_empty()
  expect brain.has_connection(5, a)
  expect not brain.has_connection(5, b) and not brain.has_connection(c, a)
}

test "a question about an unknown id is refused, source before target" {
  brain = five_neurons()
  expect brain.inputs(0) fails UnknownId { id: 0 }
  expect brain.outputs(4) fails UnknownId { id: 4 }
  expect brain.has_connection(6, 7) fails UnknownId { id: 6 }
  expect brain.has_connection(5, 7) fails UnknownId { id: 7 }
}

test "the smallest and largest ids are neurons like any other" {
  brain = IdWiring.new([z, 0, z], [link(z, 0), link(0, z), link(z, z)])
  expect brain.neuron_count == 2 and brain.connection_count() == 3
  expect brain.outputs(z) == [0, z] and brain.inputs(0) == [z]
}

test "a build is refused for its first unknown id" {
  expect IdWiring.new([10, 20], [link(10, 20), link(20, 40), link(30, 10)]) fails UnknownId {
    id: 40,
  }

  expect IdWiring.new([10, 20], [link(60, 50)]) fails UnknownId { id: 60 }
  expect IdWiring.new([], [link(0, 0)]) fails UnknownId { id: 0 }
}

test "a list that's shared among cores is refused for its first unknown id" {
  connections = List.filled_by(100_000, at => link(1, if at < 70_000 { 2 } else { u64(at) }))
  expect IdWiring.new([1, 2], connections) fails UnknownId { id: 70_000 }
}

test "a roster may be empty" {
  brain = IdWiring.new([], [])
  expect brain.neuron_count == 0 and brain.connection_count() == 0 and brain.id_bytes() == 0
  expect brain.inputs(0) fails UnknownId { id: 0 }
  expect brain.outputs(0) fails UnknownId { id: 0 }
  expect brain.has_connection(0, 0) fails UnknownId { id: 0 }
}

test "the size is the tree's and the ids'" {
  brain = IdWiring.new([z, 0, z], [link(z, z)])
  tree_bytes = Wiring.new(2, [Connection { source: 1, target: 1 }]).size_in_bytes()
  expect brain.tree_bytes() == tree_bytes and brain.id_bytes() == 24
  expect brain.size_in_bytes() == tree_bytes + 24
}

test "any ids agree with a plain search" (unwired: [Id], connections: [IdConnection]) {
  var roster = copy unwired
  for each in connections { roster.extend([each.source, each.target]) }
  expect_plain_answers(roster, connections)
}

type FewIds = u64 where it < 21

fn scrambled(number: u64) -> Id { number *% 0x9e37_79b9_7f4a_7c15 }

test "a small brain with repeats agrees with a plain search" (pairs: [(FewIds, FewIds)]) {
  roster = List.filled_by(21, at => scrambled(u64(at)))
  expect_plain_answers(roster, pairs.map(((from, to)) => link(scrambled(from), scrambled(to))))
}

test "a clustered brain stays small under arbitrary ids, whatever the order and repeats" {
  anatomy = Anatomy { neuron_count: 1000, synapse_count: 20_000, cluster_size: 32 }
  numbered = synthetic.connections(anatomy, 1)
  roster = List.filled_by(1000, at => scrambled(u64(at)))
  connections = with_ids(numbered, roster)
  brain = IdWiring.new(roster, connections)
  expect 10 * brain.tree_bytes() <= 11 * Wiring.new(1000, numbered).size_in_bytes()

  again = IdWiring.new(roster.reversed() + roster[..9], connections.reversed() + connections[..999])
  expect again.neurons.ids == brain.neurons.ids
  expect again.tree_bytes() == brain.tree_bytes() and again.id_bytes() == brain.id_bytes()
}

const long_b: Id = 720575940612345678
const long_c: Id = 720575940629900040

fn published() -> IdWiring {
  IdWiring.new([long_c, 9, a, long_b], [link(a, long_b), link(long_c, long_b)])
}

fn expect_refusal(brain: IdWiring, text: Str, problem: EndingProblem) {
  expect brain.id_ending_in(text) fails BadEnding { text, problem }
}

test "last digits give the whole id, which the other questions still need" {
  brain = published()
  expect brain.id_ending_in("345678") == long_b
  expect brain.inputs(brain.id_ending_in("345678")) == [a, long_c]
  expect brain.id_ending_in("720575940612345678") == long_b
  expect brain.id_ending_in("9") == 9
  expect brain.inputs(9).is_empty() and brain.outputs(9).is_empty()
  expect brain.inputs(345678) fails UnknownId { id: 345678 }
}

test "an ending's zeros count" {
  brain = published()
  expect brain.id_ending_in("0001") == a and brain.id_ending_in("00040") == long_c
  expect_refusal(brain, each("000040", "09", "0720575940612345678"), :no_match)
  expect IdWiring.new([7, 107, 1007], []).id_ending_in("007") == 1007
}

test "an id's beginning or middle isn't an ending" {
  expect_refusal(published(), each("7205", "12345"), :no_match)
}

test "an ending that isn't just digits is malformed" {
  expect_refusal(published(), each("", "-9", "+9", " 9", "9.0", "x678"), :malformed)
  expect_refusal(published(), "9".repeat(100_000), :malformed)
}

test "the smallest and largest ids have endings like any other" {
  brain = IdWiring.new([0, z], [])
  expect brain.id_ending_in("0") == 0
  expect brain.id_ending_in(each("615", "18446744073709551615")) == z
  expect_refusal(brain, each("00", "18446744073709551616", "99999999999999999999"), :no_match)
  expect_refusal(brain, "018446744073709551615", :malformed)
  expect_refusal(IdWiring.new([], []), "0", :no_match)
}

test "an ending that several ids share is refused, even if it's the whole of one" {
  brain = IdWiring.new([1007, 107, 7, 107], [link(7, 107)])
  expect_refusal(brain, each("7", "07"), :ambiguous)
  expect brain.id_ending_in("107") == 107  // An id that's repeated is still one neuron.
}

test "an id that no ending can find is still a neuron" {
  brain = IdWiring.new([9, 19], [])
  expect_refusal(brain, "9", :ambiguous)
  expect brain.id_ending_in("19") == 19
  expect brain.outputs(9).is_empty()
}

test "a lookup agrees with a plain search of the roster" (roster: [u16], ending: u8) {
  brain = IdWiring.new(roster.map(id => Id(id)), [])
  for text in ["{ending}", "0{ending}", "{ending % 10}"] {
    match Set.of(roster).keys().filter(id => "{id}".ends_with(text)) {
      [] => expect_refusal(brain, text, :no_match)
      [id] => expect brain.id_ending_in(text) == id
      else => expect_refusal(brain, text, :ambiguous)
    }
  }
}

fn expect_malformed(text: Str, printed_as: Str) {
  refusal = BadEnding { text, problem: :malformed }
  expect_refusal(IdWiring.new([9, 19], []), text, :malformed)
  expect "{refusal}" == "\"{printed_as}\" is malformed: an ending is 1 to 20 of the digits 0 to 9"
}

test "a refusal keeps its text, but prints it escaped and cut short" {
  expect_malformed("9\n", `9\x0a`)
  expect_malformed("\"9\"", `\x229\x22`)
  expect_malformed("9".repeat(5000), "9".repeat(1000) + "...")
}

test "one neuron may feed every neuron, itself included" {
  roster = List.filled_by(1000, at => Id(at + 1))
  brain = IdWiring.new(roster, roster.map(id => link(500, id)))
  expect brain.connection_count() == 1000
  expect brain.outputs(500) == roster and brain.outputs(1).is_empty()
  expect brain.inputs(1) == [500] and brain.inputs(500) == [500]
  expect brain.tree_bytes() == 616 and brain.id_bytes() == 12_000
}
