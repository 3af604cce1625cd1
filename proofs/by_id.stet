part of by_id

proof fn links_are_the_connections(connections: [IdConnection], ids: [Id], links: [Connection]) {
  require are_numbered(connections, ids, links)
  claim every at, each in connections {
    links.has(links[at])
      and ids[links[at].source] == each.source
      and ids[links[at].target] == each.target
  }
}

// `members` has each of the first `count` ids exactly once.
proof fn members_count_the_items(members: [Id], ids: [Id], count: Int) {
  require 0 <= count <= ids.size, members.all_distinct(id => id)
  require every id: Id { members.has(id) == ids[..count].has(id) }
  claim members.size == range_list(0, count).count(at => not ids[..at].has(ids[at]))
  decreases count

  if count > 0 {
    (earlier, last) = (ids[..count - 1], ids[count - 1])
    prove every id: Id { ids[..count].has(id) == (earlier.has(id) or id == last) }
    if earlier.has(last) {
      members_count_the_items(members, ids, count - 1)
    } else if members.find(last) is some(at) {
      members_count_the_items(members.without(at), ids, count - 1)
    }
  }
}
