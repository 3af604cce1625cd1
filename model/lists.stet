// What claims say about a list whose items may be repeated.

// How many items there are, if one that's repeated counts once.
pub spec fn distinct_count<T: Exact + Equal>(items: [T]) -> Int {
  range_list(0, items.size).count(at => not items[..at].has(items[at]))
}
