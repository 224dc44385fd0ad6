// What stays true as each line of an outline is nested.
part of pasted_outline

spec fn has_fresh_ids(newcomers: Newcomers, network: Network) -> Bool {
  (every id, _ in network.people { id < newcomers.next_id })
    and every id, _ in newcomers.people { id < newcomers.next_id and not network.people.has(id) }
}

// It's about the first lines, which each have an id in `line_ids`.
spec fn is_nested(
  outline: [Line],
  above: [Size?],
  line_ids: [Id?],
  network: Network,
  added: People,
) -> Bool {
  line_ids.size <= outline.size
    and above.size == outline.size
    and (every done in 0..line_ids.size {
      has_name_of(outline[done], line_ids[done], network.people)
        or has_name_of(outline[done], line_ids[done], added)
    })
    and every done in 0..line_ids.size {
      if is_new(outline[done], network) {
        is_added(outline, done, above[done], line_ids[done], network, added)
      } else {
        heads_a_team(above, done)
      }
    }
}

proof fn nests_next_line(
  outline: [Line],
  above: [Size?],
  line_ids: [Id?],
  id: Id?,
  network: Network,
  before: People,
  after: People,
) {
  at = line_ids.size

  require is_nested(outline, above, line_ids, network, before) and at < outline.size
  require every other, member in before { after.get(other) == member }
  require if is_new(outline[at], network) {
    is_added(outline, at, above[at], id, network, after)
  } else {
    heads_a_team(above, at) and has_name_of(outline[at], id, network.people)
  }

  claim is_nested(outline, above, line_ids + [id], network, after)
}
