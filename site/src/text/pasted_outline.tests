import ../testing/builders { renamed }
import ../testing/pats_cast { small_network }
import ./words

fn described(text: Str) -> List<Text> {
  added = read_pasted(text, small_network()).people
  joined = small_network().with_people(added)
  added.map(
    (_, it) => "{it.name}, {words.title(it)}, under {words.supervisor(joined, it.first_supervisor)}"
  )
}

test "indents give the supervisors, and teams give the roles" {
  text = each(
    "Uche, North\n  Ify\n    Obi, Kano\n\n  Ada Ebo\nLola",
    "Uche\tNorth\t\r\n\tIfy\t\r\n\t\tObi\tKano\r\n\tAda Ebo\r\nLola",
    " - Uche,North\n     * Ify\n      • Obi, Kano\n   - Ada Ebo\n - Lola",
  )

  expect described(text) == [
    "Uche, Regional partner, North, under the company",
    "Ify, Supervisor, under Uche",
    "Obi, Kiosk agent, Kano, under Ify",
    "Ada Ebo, Kiosk agent, under Uche",
    "Lola, Kiosk agent, under the company",
  ]
}

test "an outline from a web page or an e-mail is indented with no-break spaces" {
  expect described("Uche\n\u{a0}\u{a0}Ify\n\u{a0} \u{a0} Obi") == [
    "Uche, Regional partner, under the company",
    "Ify, Supervisor, under Uche",
    "Obi, Kiosk agent, under Ify",
  ]
}

test "new people can go under someone who is already there" {
  expect described("sade\n  Obi") == ["Obi, Kiosk agent, under Sade"]
}

test "a name that's repeated or missing is a problem" {
  found = read_pasted("Uche\n  Ada\nUche\n, Kano", small_network()).problems
  expect found.map(it => "{it.line}: {it.message}") == [
    "2: There’s already someone called Ada.",
    "3: There’s already someone called Uche.",
    "4: This has no name.",
  ]
}

test "a team isn't put under one of two people who share a name" {
  network = renamed(small_network(), "Sani", "SADE")
  expect read_pasted("Sade\n  Obi", network).problems.map(it => "{it.line}: {it.message}")
    == ["1: Two people are called Sade. Rename one of them."]
}

test "the company has to head a team, and has no place" {
  found = read_pasted("The company\nThe company, Lagos\n  Obi", small_network()).problems
  expect found.map(it => "{it.line}: {it.message}")
    == ["1: Nobody is indented under the company.", "2: The company has no place."]
}

test "whoever has a team just under the company is a regional partner" {
  expect described("The company\n  Uche\n    Obi")
    == ["Uche, Regional partner, under the company", "Obi, Kiosk agent, under Uche"]
}

type Few = Int where 0 <= it <= 5

test "whatever is read can join the network" (written: List<(Few, Few)>) {
  names = ["Ada", "Pat", "Uche", "Ify", "Obi", ","]
  text = written.map(((indent, name)) => "{" ".repeat(indent)}{names[name]}").join("\n")
  added = read_pasted(text, small_network()).people
  expect small_network().with_people(added).people.size == 5 + added.size
}

const spaces = [" ", "\u{a0}", "\u{2003}", "\u{2007}", "\u{202f}", "\u{3000}"]

test "an outline reads the same with any kind of space" (written: List<(Few, Few)>, kind: Few) {
  lines = ["Ada", "Uche Obi", "Uche  Obi ", "- Ify, Kano ", "Lola", ""]
  text = written.map(((indent, line)) => "{" ".repeat(indent)}{lines[line]}").join("\n")
  expect read_pasted(text.replace(" ", spaces[kind]), small_network())
    == read_pasted(text, small_network())
}

type Marker =
  | single(Char)
  | numbered(u32, has_bracket: Bool)
  | lettered(Few, has_bracket: Bool)
  | from_word(Few)

fn marker_text(marker: Marker) -> Text {
  match marker {
    :single(char) => "{char}"
    :numbered(number, has_bracket) => "{number}{if has_bracket { ")" } else { "." }}"
    :lettered(at, has_bracket) => ["a", "Z", "i", "ọ", "e\u{323}\u{301}", "α"][at]
      + if has_bracket { ")" } else { "." }
    :from_word(at) => ["•", "o", "§", "-", "\u{f0b7}", "▪\u{fe0f}"][at]
  }
}

test "a line with any marker and then a tab is a problem, and no other line is" (
  written: List<(Few, Marker?)>,
) {
  indents = ["", " ", "    ", "\t", "\t\t ", "\u{a0}"]
  var text = "Bo\tKano\nJo.\tKano\n", marked = List<Int>()
  for at, (indent, marker) in written {
    start = marker.map(marker_text) else ""
    if start.chars.any(char => char == '\u{b}' or not char.is_space()) { marked.push(at + 3) }

    // A line break would begin another line, and any other space is part of the indent.
    text.add("{indents[indent]}{start.trim()}\tAgent {at}\tKano\n")
  }

  reading = read_pasted(text, small_network())
  expect reading.problems.map(it => it.line) == marked
  expect reading.people.size == 2 + written.size - marked.size
}

test "a marker is a problem even if nothing follows its tab" {
  expect read_pasted("Uche\n•\t", small_network()).problems.map(it => it.line) == [2]
}

test "a vertical tab is no indent, so it's a marker like any other character" {
  expect read_pasted("\u{b}\tUche", small_network()).problems.map(it => it.line) == [1]
}

// These names begin alike, and two people share one of them.
fn tangled_network() -> Network {
  var people = People()
  for at, (name, place) in [
    ("Bayo", ""),
    ("Bayo, Kano", "Sabon Gari"),
    ("Bayo, Kano, East", ""),
    ("Okafor, Ngozi", "Ikeja, Lagos"),
    ("Sade", "Jos"),
    ("Sade, Jos", ""),
    ("Twin", ""),
    ("The company, Ltd", ""),
  ] {
    people[at + 1] = Person { name, role: :supervisor, place }
  }

  renamed(network.empty.with_people(people), "Twin", "SADE, Jos")
}

type Meaning = newcomer(name: Text, place: Text) | head(Id?) | mistake

// Each line is given with what it means in that network. A newcomer's # is the line's number.
const meanings: List<(Text, Meaning)> = [
  ("Femi #", :newcomer("Femi #", "")),
  ("- Femi #, Kano, East", :newcomer("Femi #", "Kano, East")),
  ("Bayo #,Kano\t", :newcomer("Bayo #", "Kano")),
  ("Bayo, Kano, #\tJos", :newcomer("Bayo, Kano, #", "Jos")),
  ("Bayo", :head(1)),
  ("BAYO ,", :head(1)),
  ("Bayo, Kano", :head(2)),
  ("• bayo,  kano ,SABON\u{a0}gari", :head(2)),
  ("Bayo, Kano\tSabon Gari", :head(2)),
  ("Bayo, Kano, East", :head(3)),
  ("Okafor, Ngozi", :head(4)),
  ("Okafor, Ngozi, Ikeja, Lagos", :head(4)),
  ("Sade\tjos", :head(5)),
  ("The company", :head(none)),
  ("- the \u{a0}COMPANY,", :head(none)),
  ("The company, Ltd", :head(8)),
  ("The company #", :newcomer("The company #", "")),
  ("The company, Lagos", :mistake),
  ("The company\tLtd", :mistake),
  ("Bayo, Jos", :mistake),
  ("Bayo\tKano", :mistake),
  ("Bayo, Kano, West", :mistake),
  ("Bayo, Kano, East, Sabon Gari", :mistake),
  ("Okafor, Ngozi, Ikeja", :mistake),
  ("Sade, Jos", :mistake),
  (", Kano", :mistake),
  ("1.\tFemi #", :mistake),
]

data Drawn { indent: Int, text: Text, meaning: Meaning }

fn numbered(text: Str, at: Int) -> Text { text.replace("#", "{at + 1}") }

fn drawn_above(drawn: [Drawn], at: Int) -> Int? {
  drawn[..at].find_last_where(it => it.indent < drawn[at].indent)
}

fn is_sound(drawn: [Drawn], at: Int) -> Bool {
  match drawn[at].meaning {
    :newcomer(_, _) => true
    :head(_) => drawn_above(drawn, at) is none
      and any later in 0..drawn.size { drawn_above(drawn, later) == at }
    :mistake => false
  }
}

// Reads the outline, and returns the lines that aren't problems.
fn check_reading(drawn: [Drawn]) -> List<Drawn> {
  network = tangled_network()
  var text = "", sound = List<Drawn>(), bad_lines = List<Int>()
  for at, line in drawn {
    text.add("{" ".repeat(line.indent)}{numbered(line.text, at)}\n\n")
    if is_sound(drawn, at) { sound.push(line) } else { bad_lines.push(2 * at + 1) }
  }

  reading = read_pasted(text, network)
  expect reading.problems.map(it => it.line) == bad_lines
  if not bad_lines.is_empty() { return sound }

  var ids = List<Id?>(), added = List<(Id, Text, Text, Id?)>()
  for at, line in drawn {
    match line.meaning {
      :newcomer(name, place) => {
        id = network.people.size + added.size + 1
        supervisor = if drawn_above(drawn, at) is some(above) { ids[above] } else { none }
        added.push((id, numbered(name, at), place, supervisor))
        ids.push(id)
      }
      :head(id) => ids.push(id)
      :mistake => panic("it's a problem")
    }
  }

  expect reading.people.map((id, it) => (id, copy it.name, copy it.place, it.first_supervisor))
    == added
  sound
}

test "each line adds its own person, heads a team that's added, or is a problem" (
  written: List<(Few, u8)>,
) {
  var drawn = written.map(((indent, choice)) => {
    (text, meaning) = meanings[Int(choice) % meanings.size]
    Drawn { indent, text, meaning }
  })

  // The problems are taken out until the outline can be saved.
  loop {
    sound = check_reading(drawn)
    if sound.size == drawn.size { return }
    drawn = sound
  }
}

test "any two lines are read rightly, side by side or one under the other" {
  ((first, first_means), (second, second_means)) = (each(meanings), each(meanings))
  _ = check_reading([
    Drawn { indent: 1, text: first, meaning: first_means },
    Drawn { indent: each(0, 1, 2), text: second, meaning: second_means },
  ])
}
