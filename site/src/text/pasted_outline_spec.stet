// What a pasted outline means. The claims use these words, and the code never does.
part of pasted_outline

// A line is beneath the nearest one before it that has less indent, if there is one.
spec fn is_beneath(outline: [Line], at: Size, head: Size?) -> Bool {
  at < outline.size
    and (if head is some(above) { above < at and outline[above].indent < outline[at].indent })
    and every earlier in 0..at {
      (head is some(above) and earlier <= above) or outline[earlier].indent >= outline[at].indent
    }
}

spec fn is_new(line: Line, network: Network) -> Bool {
  not company.is_called(line.name)
    and every _, member in network.people { spelling.key(member.name) != spelling.key(line.name) }
}

// The line has the name of that person, or of the company if there's no id.
spec fn has_name_of(line: Line, id: Id?, people: People) -> Bool {
  known = id else return company.is_called(line.name)
  people.get(known) is some(member) and spelling.key(member.name) == spelling.key(line.name)
}

spec fn is_added(
  outline: [Line],
  at: Size,
  head: Size?,
  id: Id?,
  network: Network,
  added: People,
) -> Bool {
  id is some(new)
    and added.get(new) is some(member)
    and outline.get(at) is some(line)
    and (member.name, member.place) == (line.name, line.place)
    and if head is some(above) {
      outline.get(above) is some(leader)
        and (has_name_of(leader, member.first_supervisor, network.people)
          or has_name_of(leader, member.first_supervisor, added))
    } else {
      member.first_supervisor is none
    }
}

spec fn heads_a_team(above: [Size?], at: Size) -> Bool {
  at + 1 < above.size and above[at] is none and above[at + 1] == at
}
