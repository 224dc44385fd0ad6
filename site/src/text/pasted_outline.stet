// Turns an indented list of people into newcomers, to nest a whole network at once.
import ../rules/company
import ../rules/directory { Directory, Match }
import ../rules/lines { People }
import ../rules/network { Network }
import ../rules/person { Id, Person, Role }
import ../rules/spelling
import ./cells { Problem }
import ./outline_lines { Line, read_lines }

part pasted_outline_spec, proofs/pasted_outline

pub data Reading { people: People = Map(), problems: List<Problem> = [] }

data BadLine { message: Text }

fn lines_above(outline: [Line]) -> List<Size?> {
  claim result.size == outline.size and every at, head in result { is_beneath(outline, at, head) }

  var above = List<Size?>()
  for at, line in outline {
    // A line that's passed over takes its whole team with it, so a long list is still quick.
    var head: Size? = if at == 0 { none } else { at - 1 }
    while head is some(earlier) and outline[earlier].indent >= line.indent { head = above[earlier] }
    above.push(head)
  }

  above
}

// Whoever has a team is a supervisor, or a regional partner if they report to the company.
table role_of(has_team: Bool, supervisor: Id?) -> Role {
  false | _    => :agent
  true  | none => :partner
  true  | _    => :supervisor
}

fn person_on(line: Line, has_team: Bool, supervisor: Id?) -> Person {
  Person {
    name: line.name,
    role: role_of(has_team, supervisor),
    place: line.place,
    first_supervisor: supervisor,
  }
}

data Position { is_under: Bool, has_team: Bool }

fn position_of(above: [Size?], at: Size) -> Position {
  Position {
    is_under: above[at] is not none,
    has_team: at + 1 < above.size and above[at + 1] == at,
  }
}

fn taken(line: Line) -> Text { "There’s already someone called {line.name}" }

type Flaw = is_under | no_team | other_place

// A line can name someone who is already in the network, or the company, only to give them a team.
// It can't move them, or change their place.
fn flaw_of_head(line: Line, position: Position, own_place: Str) -> Flaw? {
  if position.is_under { return :is_under }
  if not position.has_team { return :no_team }

  place = spelling.key(line.place)
  if place.is_empty() or place == spelling.key(own_place) { none } else { :other_place }
}

fn why_not_head(line: Line, head: Id?, flaw: Flaw) -> Text {
  match (head, flaw) {
    (none, :is_under) => "{company.name} can’t be under anyone."
    (none, :no_team) => "Nobody is indented under {company.name_in_sentence}."
    (none, :other_place) => "{company.name} has no place."
    (some(_), :is_under | :no_team) => "{taken(line)}."
    (some(_), :other_place) => "{taken(line)}, and their place isn’t {line.place}."
  }
}

// A head of none is the company.
type Subject = newcomer | head(Id?)

// `found` is whoever has the line's name in the network.
fn subject_of(line: Line, position: Position, found: Match, network: Network) -> Subject {
  claim if succeeds and result is :newcomer {
    found == :nobody and not company.is_called(line.name)
  }

  claim if succeeds and result is :head(head) {
    position.has_team
      and not position.is_under
      and if head is some(id) { found == :one(id) } else { company.is_called(line.name) }
  }

  if line.has_marker {
    fail BadLine {
      message: "This begins with a list marker. Take the markers out, and indent the names.",
    }
  }

  if spelling.key(line.name).is_empty() { fail BadLine { message: "This has no name." } }

  is_company = company.is_called(line.name)
  (head, own_place) = match found {
    :several => fail BadLine { message: "Two people are called {line.name}. Rename one of them." }
    :one(_) if is_company => fail BadLine {
      message: "Someone in the network is called {line.name}. Rename them.",
    }
    :one(id) => (some(id), network.person(id).place[..])
    :nobody if is_company => (none, "")
    :nobody => return :newcomer
  }

  if flaw_of_head(line, position, own_place) is some(flaw) {
    fail BadLine { message: why_not_head(line, head, flaw) }
  }

  :head(head)
}

// The people whom the paste has added so far. `names` has their keys, to find a name that's
// repeated.
data Newcomers { next_id: Id, people: People = Map(), names: Set<Text> = Set() }

fn Newcomers.add(edit self, line: Line, has_team: Bool, supervisor: Id?) -> Id {
  key = spelling.key(line.name)
  if @names.has(key) { fail BadLine { message: "{taken(line)}." } }

  id = @next_id
  @people[id] = person_on(line, has_team, supervisor)
  @names.add(key)
  @next_id += 1
  id
}

fn nest(outline: [Line], network: Network) -> Reading {
  // A line with a new name adds that person, under the line that it's beneath. Any other heads a
  // team, and is beneath nobody. So the lines of its team all add someone.
  claim if result.problems.is_empty() {
    heads = lines_above(outline)
    every at, line in outline {
      if is_new(line, network) {
        any id, _ in result.people { is_added(outline, at, heads[at], id, network, result.people) }
      } else {
        heads_a_team(heads, at)
      }
    }
  }

  // Nobody else is added, and nobody who's there already is written over.
  claim if result.problems.is_empty() {
    result.people.size == outline.count(line => is_new(line, network))
  }

  claim every id, _ in result.people { not network.people.has(id) }

  (above, by_name) = (lines_above(outline), Directory(network.people))
  var newcomers = Newcomers { next_id: network.next_id() }, problems = List<Problem>()

  // Each line's id is the supervisor of the lines under it.
  var line_ids = List<Id?>()
  for at, line in outline {
    invariant line_ids.size == at and has_fresh_ids(newcomers, network)
    invariant if problems.is_empty() {
      is_nested(outline, above, line_ids, network, newcomers.people)
    }

    invariant if problems.is_empty() {
      newcomers.people.size == outline[..at].count(it => is_new(it, network))
    }

    spec before = newcomers.people
    position = position_of(above, at)
    supervisor = if above[at] is some(head) { line_ids[head] } else { none }
    id = {
      match subject_of(line, position, by_name.find(line.name), network) {
        :head(head) => head
        :newcomer => some(newcomers.add(line, position.has_team, supervisor))
      }
    } catch bad {
      problems.push(Problem { line: line.number, message: bad.message })
      none
    }

    proof if problems.is_empty() {
      nests_next_line(outline, above, line_ids, id, network, before, newcomers.people)
    }

    line_ids.push(id)
  }

  Reading { people: newcomers.people, problems }
}

pub fn read_pasted(text: Str, network: Network) -> Reading {
  nest(read_lines(text, network), network)
}
