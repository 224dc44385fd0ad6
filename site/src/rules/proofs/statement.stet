// The steps by which items stay right as each row is added.
part of statement

spec fn has_counted(items: Items, parts: [Part]) -> Bool {
  (every key, item in items {
    key.0 == item.agent and key.1 == item.paid_below and sums_up(item, parts)
  }) and every part in parts { items.has((part.entry.agent, part.paid_below)) }
}

proof fn adds_own_part(so_far: Item?, parts: [Part], at: Size) {
  require at < parts.size
  require if so_far is some(item) {
    belongs(parts[at], item) and sums_up(item, parts[..at])
  } else {
    every other in parts[..at] {
      other.entry.agent != parts[at].entry.agent or other.paid_below != parts[at].paid_below
    }
  }

  claim if with_part(so_far, parts[at]) returns item { sums_up(item, parts[..at + 1]) }
}

proof fn skips_other_part(item: Item, parts: [Part], at: Size) {
  require at < parts.size and not belongs(parts[at], item) and sums_up(item, parts[..at])
  claim sums_up(item, parts[..at + 1])
}
