// Reads an indented list of people, such as "Ada Obi, Ikeja", to nest a whole network at once.
import unicode
import ../rules/lines { People }
import ../rules/network { Network }
import ../rules/person { Id, Person }
import ./cells { Problem }

pub data Reading { people: People = Map(), problems: List<Problem> = [] }

data Line { indent: Int, name: Text, place: Text }

// An earlier line that later ones may be indented under.
data Head { indent: Int, id: Id }

const tab_width = 4

// A place follows a comma, or a tab as it does in a spreadsheet. Bullets are dropped.
fn read_line(text: Str) -> Line {
  spaced = text.replace("\t", " ".repeat(tab_width))
  indent = spaced.bytes.find_where(byte => byte != ' ') else 0

  words = text.trim()
  bare =
    words.strip_prefix("- ") else words.strip_prefix("* ") else words.strip_prefix("• ") else words
  (name, place) = bare.cut(if bare.has('\t') { '\t' } else { ',' })
  Line { indent, name: name.trim(), place: (place else "").trim() }
}

// Word writes a list as a marker, a tab and a name, with nothing to show how deeply it's nested.
fn has_list_marker(text: Str) -> Bool {
  (marker, some(_)) = text.trim_start().cut('\t') else return false
  if unicode.grapheme_count(marker) == 1 { return true }

  label = marker.strip_suffix(".") else marker.strip_suffix(")") else return false
  label.bytes.all(byte => byte.is_digit())
    or (unicode.grapheme_count(label) == 1 and label.chars.any(unicode.is_letter))
}

// Whoever has a team is a supervisor, or a regional partner if they report to the company.
fn promote(edit people: People, id: Id?) {
  if id is some(head) and edit people.get(head) is some(leader) {
    leader.role = if leader.first_supervisor is none { :partner } else { :supervisor }
  }
}

// Someone who is already in the network can head a list of new people, but can't be moved by it.
pub fn read_pasted(text: Str, members: Network) -> Reading {
  shared = network.shared_names(members.people)
  var ids = members.ids_by_name()
  var reading = Reading {}, heads = List<Head>(), next_id = members.next_id()

  for index, written in network.plain_spaces(text).lines() {
    if written.is_blank() { continue }

    line = read_line(written)
    heads.retain(head => head.indent < line.indent)
    supervisor = heads.last()?.id
    name_key = network.name_key(line.name)

    if has_list_marker(written) {
      message = "This begins with a list marker. Take the markers out, and indent the names."
      reading.problems.push(Problem { line: index + 1, message })
    } else if name_key.is_empty() {
      reading.problems.push(Problem { line: index + 1, message: "This has no name." })
    } else if shared.has(name_key) {
      message = "Two people are called {line.name}. Rename one of them."
      reading.problems.push(Problem { line: index + 1, message })
    } else if ids.get(name_key) is some(known) {
      heads.push(Head { indent: line.indent, id: known })
      if supervisor is not none or not members.knows(known) {
        reading.problems.push(Problem {
          line: index + 1,
          message: "There’s already someone called {line.name}.",
        })
      }
    } else {
      ids[name_key] = next_id
      reading.people[next_id] = Person {
        name: line.name,
        role: :agent,
        place: line.place,
        first_supervisor: supervisor,
      }

      promote(edit reading.people, supervisor)
      heads.push(Head { indent: line.indent, id: next_id })
      next_id += 1
    }
  }

  reading
}
