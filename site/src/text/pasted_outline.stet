// Turns an indented list of people into newcomers, to nest a whole network at once.
import ../rules/company
import ../rules/lines { People }
import ../rules/network { Network }
import ../rules/person { Id, Person, Role }
import ../rules/spelling
import ./cells { Problem }
import ./outline_lines { Line, read_lines }

part pasted_outline_spec

pub data Reading { people: People = Map(), problems: List<Problem> = [] }

data BadLine { message: Text }

fn lines_above(outline: [Line]) -> List<Size?> {
  claim result.size == outline.size and every at, head in result { is_beneath(outline, at, head) }

  var above = List<Size?>()
  for at, line in outline {
    // A line that's passed over takes its whole team with it, so a long list is still quick.
    var head: Size? = if at == 0 { none } else { at - 1 }
    while head is some(earlier) and outline[earlier].indent >= line.indent { head = above[earlier] }
    above.push(head)
  }

  above
}

// Whoever has a team is a supervisor, or a regional partner if they report to the company.
table role_of(has_team: Bool, supervisor: Id?) -> Role {
  false | _    => :agent
  true  | none => :partner
  true  | _    => :supervisor
}

// A head of none is the company.
type Subject = newcomer | head(Id?)

// Someone who is already in the network can head a list of new people, but can't be moved by it.
// So can the company.
fn subject_of(
  line: Line,
  is_under: Bool,
  has_team: Bool,
  members: Network,
  ids: Map<Text, Id>,
  shared: Set<Text>,
) -> Subject {
  claim if succeeds and result is :newcomer {
    not company.is_called(line.name)
      and not shared.has(spelling.key(line.name))
      and not ids.has(spelling.key(line.name))
  }

  claim if succeeds and result is :head(id) {
    has_team
      and not is_under
      and members.knows(id)
      and if id is none {
        company.is_called(line.name)
      } else {
        ids.get(spelling.key(line.name)) == id
      }
  }

  if line.has_marker {
    fail BadLine {
      message: "This begins with a list marker. Take the markers out, and indent the names.",
    }
  }

  (name, place) = (spelling.key(line.name), spelling.key(line.place))
  if name.is_empty() { fail BadLine { message: "This has no name." } }
  if shared.has(name) {
    fail BadLine { message: "Two people are called {line.name}. Rename one of them." }
  }

  if company.is_called(line.name) {
    if ids.has(name) {
      fail BadLine { message: "Someone in the network is called {line.name}. Rename them." }
    }

    if is_under {
      fail BadLine { message: "{company.name} can’t be under anyone." }
    }

    if not has_team {
      fail BadLine { message: "Nobody is indented under {company.name_in_sentence}." }
    }

    if not place.is_empty() { fail BadLine { message: "{company.name} has no place." } }
    return :head(none)
  }

  id = ids.get(name) else return :newcomer
  taken = "There’s already someone called {line.name}"
  if is_under or not has_team or not members.knows(id) { fail BadLine { message: "{taken}." } }
  if not place.is_empty() and place != spelling.key(members.person(id).place) {
    fail BadLine { message: "{taken}, and their place isn’t {line.place}." }
  }

  :head(id)
}

fn nest(outline: [Line], members: Network) -> Reading {
  // A line with a new name adds that person, under the line that it's beneath. Any other heads a
  // team, and is beneath nobody. So the lines of its team all add someone.
  claim if result.problems.is_empty() {
    heads = lines_above(outline)
    every at, line in outline {
      if is_new(line, members) {
        any id, _ in result.people { is_added(outline, at, heads[at], id, members, result.people) }
      } else {
        heads_a_team(heads, at)
      }
    }
  }

  // Nobody else is added, and nobody who's there already is written over.
  claim if result.problems.is_empty() {
    result.people.size == outline.count(line => is_new(line, members))
  }

  claim every id, _ in result.people { not members.people.has(id) }

  (above, shared) = (lines_above(outline), network.shared_names(members.people))
  var ids = members.ids_by_name(), next_id = members.next_id()
  var reading = Reading {}, line_ids = List<Id?>()

  for at, line in outline {
    invariant line_ids.size == at
    invariant every id, _ in members.people { id < next_id }
    invariant every id, _ in reading.people { id < next_id and not members.people.has(id) }
    invariant every _, member in members.people {
      shared.has(spelling.key(member.name)) or ids.has(spelling.key(member.name))
    }

    invariant every name, id in ids {
      if members.people.get(id) is some(member) { spelling.key(member.name) == name }
    }

    invariant if reading.problems.is_empty() {
      reading.people.size == outline[..at].count(it => is_new(it, members))
    }

    invariant if reading.problems.is_empty() {
      every done in 0..at {
        has_name_of(outline[done], line_ids[done], members.people)
          or has_name_of(outline[done], line_ids[done], reading.people)
      }
    }

    invariant if reading.problems.is_empty() {
      every done in 0..at {
        if is_new(outline[done], members) {
          is_added(outline, done, above[done], line_ids[done], members, reading.people)
        } else {
          heads_a_team(above, done)
        }
      }
    }

    (is_under, has_team) = (above[at] is not none, at + 1 < outline.size and above[at + 1] == at)
    subject = subject_of(line, is_under, has_team, members, ids, shared) catch bad {
      reading.problems.push(Problem { line: line.number, message: bad.message })
      line_ids.push(none)
      continue
    }

    if subject is :head(id) {
      line_ids.push(id)
      continue
    }

    supervisor = if above[at] is some(head) { line_ids[head] } else { none }
    reading.people[next_id] = Person {
      name: line.name,
      role: role_of(has_team, supervisor),
      place: line.place,
      first_supervisor: supervisor,
    }

    ids[spelling.key(line.name)] = next_id
    line_ids.push(next_id)
    next_id += 1
  }

  reading
}

pub fn read_pasted(text: Str, members: Network) -> Reading {
  nest(read_lines(text, members), members)
}
