test "ids are numbered in ascending order, once each" {
  last = u64.max_value()
  roster = Roster.new(distinct([last, 5, 1 << 63, 0, 5, (1 << 32) + 5]))
  expect roster.ids == [0, 5, (1 << 32) + 5, 1 << 63, last]
  expect roster.ids_of([0, 3, 4]) == [0, 1 << 63, last]
  expect roster.size_in_bytes() == 60
}

test "just the ids on a roster have a number" (ids: [Id], other: Id) {
  roster = Roster.new(distinct(ids))
  expect roster.ids.size == Set.of(ids).size
  for id in ids { expect roster.ids[roster.number_of(id)] == id }
  if not ids.has(other) { expect roster.number_of(other) fails UnknownId { id: other } }
}

test "a rearranged roster still finds each id, and lists them in ascending order" {
  roster = Roster.new(distinct([10, 20, 30, 40])).rearranged([2, 0, 3, 1])
  expect roster.ids == [30, 10, 40, 20]
  for neuron, id in roster.ids { expect roster.number_of(id) == neuron }
  expect roster.ids_of([0, 1, 3]) == [10, 20, 30]
}

test "a refusal names the id" {
  refusal = UnknownId { id: u64.max_value() }
  expect "{refusal}" == "there is no neuron with the id 18446744073709551615"
}
