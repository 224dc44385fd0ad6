// Finds people by a part of their name or place.
import text_search
import ../rules/network
import ../rules/person { Id }

// An id of none is the company.
pub data Choice { id: Id?, name: Text, detail: Text = "" }

const most_shown = 50

spec fn is_called(choice: Choice, typed: Str) -> Bool {
  network.name_key(choice.name) == network.name_key(typed)
}

pub fn offered(options: [Choice], typed: Str) -> List<Choice> {
  // Whoever's whole name is typed comes first, however many others match.
  claim if any option in options { is_called(option, typed) } {
    result.first() is some(first) and is_called(first, typed)
  }

  claim every choice in result { options.has(choice) }

  found = options.filter(it => text_search.contains("{it.name} {it.detail}", typed))
  found[..min(found.size, most_shown)]
}
