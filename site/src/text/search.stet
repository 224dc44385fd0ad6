// Finds people by a part of their name or place, whatever its case, spaces and accents.
import text_search
import ../rules/person { Id }
import ../rules/spelling

// An id of none is the company.
pub data Candidate { id: Id?, name: Text, detail: Text = "" }

const most_shown = 50

spec fn is_called(candidate: Candidate, typed: Str) -> Bool {
  spelling.key(candidate.name) == spelling.key(typed)
}

pub fn offered(options: [Candidate], typed: Str) -> List<Candidate> {
  // Whoever's whole name is typed comes first, however many others match.
  claim if any option in options { is_called(option, typed) } {
    result.first() is some(first) and is_called(first, typed)
  }

  claim every candidate in result { options.has(candidate) }

  wanted = spelling.key(typed)
  bare = text_search.fold(wanted)
  var whole = List<Candidate>(), but_for_accents = List<Candidate>(), partial = List<Candidate>()
  for done, option in options {
    invariant every it in whole { options.has(it) and is_called(it, typed) }
    invariant every it in partial { options.has(it) }
    invariant every it in options[..done] { not is_called(it, typed) or not whole.is_empty() }

    name = spelling.key(option.name)
    bare_name = text_search.fold(name)
    if name == wanted {
      whole.push(option)
    } else if bare_name == bare {
      but_for_accents.push(option)
    } else if partial.size < most_shown
        and "{bare_name} {text_search.fold(spelling.key(option.detail))}".contains(bare) {
      partial.push(option)
    }
  }

  found = whole + but_for_accents + partial
  found[..min(found.size, most_shown)]
}
