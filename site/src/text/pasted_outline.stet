// Reads an indented list of people, such as "Ada Obi, Ikeja", to nest a whole network at once.
import unicode
import ../rules/company
import ../rules/lines { People }
import ../rules/network { Network }
import ../rules/person { Id, Person, Role }
import ../rules/spelling
import ./cells { Problem }

pub data Reading { people: People = Map(), problems: List<Problem> = [] }

data Line { number: Int, indent: Int, name: Text, place: Text, has_marker: Bool }

// The keys of the network's names, and the most parts that commas divide one into.
data Names { keys: Set<Text>, most_parts: Int }

data BadLine { message: Text }

const tab_width = 4

// A place follows a tab, as it does in a spreadsheet, or else a comma. A name in the network may
// have commas of its own, so the longest one that fits is kept whole.
fn name_and_place(text: Str, names: Names) -> (Text, Text) {
  if text.cut('\t') is (name, some(place)) { return (name, place) }

  parts = text.split(',').list()
  var count = min(parts.size, names.most_parts)
  while count > 1 and not names.keys.has(spelling.key(parts[..count].join(","))) { count -= 1 }
  (parts[..count].join(","), parts[count..].join(","))
}

// Bullets are dropped.
fn read_line(text: Str, number: Int, names: Names) -> Line {
  spaced = text.replace("\t", " ".repeat(tab_width))
  indent = spaced.bytes.find_where(byte => byte != ' ') else 0

  words = text.trim()
  bare =
    words.strip_prefix("- ") else words.strip_prefix("* ") else words.strip_prefix("• ") else words
  (name, place) = name_and_place(bare, names)
  Line { number, indent, name: name.trim(), place: place.trim(), has_marker: has_list_marker(text) }
}

// Word writes a list as a marker, a tab and a name, with nothing to show how deeply it's nested.
fn has_list_marker(text: Str) -> Bool {
  (marker, some(_)) = text.trim_start().cut('\t') else return false
  if unicode.grapheme_count(marker) == 1 { return true }

  label = marker.strip_suffix(".") else marker.strip_suffix(")") else return false
  label.bytes.all(byte => byte.is_digit())
    or (unicode.grapheme_count(label) == 1 and label.chars.any(unicode.is_letter))
}

fn read_lines(text: Str, members: Network) -> List<Line> {
  keys = members.people.map((_, member) => spelling.key(member.name))
  most_parts = keys.map(name => name.split(',').list().size).max() else 1
  names = Names { keys: Set.of(keys), most_parts }

  var outline = List<Line>()
  for index, written in spelling.plain_spaces(text).lines() {
    if not written.is_blank() { outline.push(read_line(written, index + 1, names)) }
  }

  outline
}

// A line is beneath the nearest one before it that has less indent, if there is one.
spec fn is_beneath(outline: [Line], at: Size, head: Size?) -> Bool {
  at < outline.size
    and (if head is some(above) { above < at and outline[above].indent < outline[at].indent })
    and every earlier in 0..at {
      (head is some(above) and earlier <= above) or outline[earlier].indent >= outline[at].indent
    }
}

fn lines_above(outline: [Line]) -> List<Size?> {
  claim result.size == outline.size and every at, head in result { is_beneath(outline, at, head) }

  var above = List<Size?>()
  for at, line in outline {
    // A line that's passed over takes its whole team with it, so a long list is still quick.
    var head: Size? = if at == 0 { none } else { at - 1 }
    while head is some(earlier) and outline[earlier].indent >= line.indent { head = above[earlier] }
    above.push(head)
  }

  above
}

// Whoever has a team is a supervisor, or a regional partner if they report to the company.
table role_of(has_team: Bool, supervisor: Id?) -> Role {
  false | _    => :agent
  true  | none => :partner
  true  | _    => :supervisor
}

// A head of none is the company.
type Subject = newcomer | head(Id?)

// Someone who is already in the network can head a list of new people, but can't be moved by it.
// So can the company.
fn subject_of(
  line: Line,
  is_under: Bool,
  has_team: Bool,
  members: Network,
  ids: Map<Text, Id>,
  shared: Set<Text>,
) -> Subject {
  claim if succeeds and result is :newcomer {
    not company.is_called(line.name)
      and not shared.has(spelling.key(line.name))
      and not ids.has(spelling.key(line.name))
  }

  claim if succeeds and result is :head(id) {
    has_team
      and not is_under
      and members.knows(id)
      and if id is none {
        company.is_called(line.name)
      } else {
        ids.get(spelling.key(line.name)) == id
      }
  }

  if line.has_marker {
    fail BadLine {
      message: "This begins with a list marker. Take the markers out, and indent the names.",
    }
  }

  (name, place) = (spelling.key(line.name), spelling.key(line.place))
  if name.is_empty() { fail BadLine { message: "This has no name." } }
  if shared.has(name) {
    fail BadLine { message: "Two people are called {line.name}. Rename one of them." }
  }

  if company.is_called(line.name) {
    if ids.has(name) {
      fail BadLine { message: "Someone in the network is called {line.name}. Rename them." }
    }

    if is_under {
      fail BadLine { message: "{company.name} can’t be under anyone." }
    }

    if not has_team {
      fail BadLine { message: "Nobody is indented under {company.name_in_sentence}." }
    }

    if not place.is_empty() { fail BadLine { message: "{company.name} has no place." } }
    return :head(none)
  }

  id = ids.get(name) else return :newcomer
  taken = "There’s already someone called {line.name}"
  if is_under or not has_team or not members.knows(id) { fail BadLine { message: "{taken}." } }
  if not place.is_empty() and place != spelling.key(members.person(id).place) {
    fail BadLine { message: "{taken}, and their place isn’t {line.place}." }
  }

  :head(id)
}

spec fn is_new(line: Line, members: Network) -> Bool {
  not company.is_called(line.name)
    and every _, member in members.people { spelling.key(member.name) != spelling.key(line.name) }
}

// The line has the name of that person, or of the company if there's no id.
spec fn has_name_of(line: Line, id: Id?, people: People) -> Bool {
  known = id else return company.is_called(line.name)
  people.get(known) is some(member) and spelling.key(member.name) == spelling.key(line.name)
}

spec fn is_added(
  outline: [Line],
  at: Size,
  head: Size?,
  id: Id?,
  members: Network,
  added: People,
) -> Bool {
  id is some(new)
    and added.get(new) is some(member)
    and outline.get(at) is some(line)
    and (member.name, member.place) == (line.name, line.place)
    and if head is some(above) {
      outline.get(above) is some(leader)
        and (has_name_of(leader, member.first_supervisor, members.people)
          or has_name_of(leader, member.first_supervisor, added))
    } else {
      member.first_supervisor is none
    }
}

spec fn heads_a_team(above: [Size?], at: Size) -> Bool {
  at + 1 < above.size and above[at] is none and above[at + 1] == at
}

fn nest(outline: [Line], members: Network) -> Reading {
  // A line with a new name adds that person, under the line that it's beneath. Any other heads a
  // team, and is beneath nobody. So the lines of its team all add someone.
  claim if result.problems.is_empty() {
    heads = lines_above(outline)
    every at, line in outline {
      if is_new(line, members) {
        any id, _ in result.people { is_added(outline, at, heads[at], id, members, result.people) }
      } else {
        heads_a_team(heads, at)
      }
    }
  }

  // Nobody else is added, and nobody who's there already is written over.
  claim if result.problems.is_empty() {
    result.people.size == outline.count(line => is_new(line, members))
  }

  claim every id, _ in result.people { not members.people.has(id) }

  (above, shared) = (lines_above(outline), network.shared_names(members.people))
  var ids = members.ids_by_name(), next_id = members.next_id()
  var reading = Reading {}, line_ids = List<Id?>()

  for at, line in outline {
    invariant line_ids.size == at
    invariant every id, _ in members.people { id < next_id }
    invariant every id, _ in reading.people { id < next_id and not members.people.has(id) }
    invariant every _, member in members.people {
      shared.has(spelling.key(member.name)) or ids.has(spelling.key(member.name))
    }

    invariant every name, id in ids {
      if members.people.get(id) is some(member) { spelling.key(member.name) == name }
    }

    invariant if reading.problems.is_empty() {
      reading.people.size == outline[..at].count(it => is_new(it, members))
    }

    invariant if reading.problems.is_empty() {
      every done in 0..at {
        has_name_of(outline[done], line_ids[done], members.people)
          or has_name_of(outline[done], line_ids[done], reading.people)
      }
    }

    invariant if reading.problems.is_empty() {
      every done in 0..at {
        if is_new(outline[done], members) {
          is_added(outline, done, above[done], line_ids[done], members, reading.people)
        } else {
          heads_a_team(above, done)
        }
      }
    }

    (is_under, has_team) = (above[at] is not none, at + 1 < outline.size and above[at + 1] == at)
    subject = subject_of(line, is_under, has_team, members, ids, shared) catch bad {
      reading.problems.push(Problem { line: line.number, message: bad.message })
      line_ids.push(none)
      continue
    }

    if subject is :head(id) {
      line_ids.push(id)
      continue
    }

    supervisor = if above[at] is some(head) { line_ids[head] } else { none }
    reading.people[next_id] = Person {
      name: line.name,
      role: role_of(has_team, supervisor),
      place: line.place,
      first_supervisor: supervisor,
    }

    ids[spelling.key(line.name)] = next_id
    line_ids.push(next_id)
    next_id += 1
  }

  reading
}

pub fn read_pasted(text: Str, members: Network) -> Reading {
  nest(read_lines(text, members), members)
}
