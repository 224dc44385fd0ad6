import json
import ../rules/helpers { small_network }
import ./words

fn described(text: Str) -> List<Text> {
  added = read_pasted(text, small_network()).people
  joined = small_network().with_people(added)
  added.map(
    (_, it) => "{it.name}, {words.title(it)}, under {words.supervisor(joined, it.first_supervisor)}"
  )
}

test "indents give the supervisors, and teams give the roles" {
  text = each(
    "Uche, North\n  Ify\n    Obi, Kano\n\n  Ada Ebo\nLola",
    "Uche\tNorth\t\r\n\tIfy\t\r\n\t\tObi\tKano\r\n\tAda Ebo\r\nLola",
    " - Uche,North\n     * Ify\n      • Obi, Kano\n   - Ada Ebo\n - Lola",
  )

  expect described(text) == [
    "Uche, Regional partner, North, under the company",
    "Ify, Supervisor, under Uche",
    "Obi, Kiosk agent, Kano, under Ify",
    "Ada Ebo, Kiosk agent, under Uche",
    "Lola, Kiosk agent, under the company",
  ]
}

test "an outline from a web page or an e-mail is indented with no-break spaces" {
  expect described("Uche\n\u{a0}\u{a0}Ify\n\u{a0} \u{a0} Obi") == [
    "Uche, Regional partner, under the company",
    "Ify, Supervisor, under Uche",
    "Obi, Kiosk agent, under Ify",
  ]
}

test "new people can go under someone who is already there" {
  expect described("sade\n  Obi") == ["Obi, Kiosk agent, under Sade"]
}

test "a name that's repeated or missing is a problem" {
  found = read_pasted("Uche\n  Ada\nUche\n, Kano", small_network()).problems
  expect found.map(it => "{it.line}: {it.message}") == [
    "2: There’s already someone called Ada.",
    "3: There’s already someone called Uche.",
    "4: This has no name.",
  ]
}

test "a team isn't put under one of two people who share a name" {
  members = json.decode<Network>(json.encode(small_network()).replace("Sani", "SADE"))
  expect read_pasted("Sade\n  Obi", members).problems.map(it => "{it.line}: {it.message}")
    == ["1: Two people are called Sade. Rename one of them."]
}

type Few = Int where 0 <= it <= 5

test "whatever is read can join the network" (written: List<(Few, Few)>) {
  names = ["Ada", "Pat", "Uche", "Ify", "Obi", ","]
  text = written.map(((indent, name)) => "{" ".repeat(indent)}{names[name]}").join("\n")
  added = read_pasted(text, small_network()).people
  expect small_network().with_people(added).people.size == 5 + added.size
}

const spaces = [" ", "\u{a0}", "\u{2003}", "\u{2007}", "\u{202f}", "\u{3000}"]

test "an outline reads the same with any kind of space" (written: List<(Few, Few)>, kind: Few) {
  lines = ["Ada", "Uche Obi", "Uche  Obi ", "- Ify, Kano ", "Lola", ""]
  text = written.map(((indent, line)) => "{" ".repeat(indent)}{lines[line]}").join("\n")
  expect read_pasted(text.replace(" ", spaces[kind]), small_network())
    == read_pasted(text, small_network())
}

test "a name is the same with any kind of space" (words: List<Text>, kind: Few) {
  expect network.name_key(words.join(spaces[kind])) == network.name_key(words.join(" "))
}

type Marker =
  | single(Char)
  | numbered(u32, has_bracket: Bool)
  | lettered(Few, has_bracket: Bool)
  | from_word(Few)

fn marker_text(marker: Marker) -> Text {
  match marker {
    :single(char) => "{char}"
    :numbered(number, has_bracket) => "{number}{if has_bracket { ")" } else { "." }}"
    :lettered(at, has_bracket) => ["a", "Z", "i", "ọ", "e\u{323}\u{301}", "α"][at]
      + if has_bracket { ")" } else { "." }
    :from_word(at) => ["•", "o", "§", "-", "\u{f0b7}", "▪\u{fe0f}"][at]
  }
}

test "a line with any marker and then a tab is a problem, and no other line is" (
  written: List<(Few, Marker?)>,
) {
  indents = ["", " ", "    ", "\t", "\t\t ", "\u{a0}"]
  var text = "Bo\tKano\nJo.\tKano\n", marked = List<Int>()
  for at, (indent, marker) in written {
    start = marker.map(marker_text) else ""
    if start.chars.any(char => char == '\u{b}' or not char.is_space()) { marked.push(at + 3) }

    // A line break would begin another line, and any other space is part of the indent.
    text.add("{indents[indent]}{start.trim()}\tAgent {at}\tKano\n")
  }

  reading = read_pasted(text, small_network())
  expect reading.problems.map(it => it.line) == marked
  expect reading.people.size == 2 + written.size - marked.size
}

test "a marker is a problem even if nothing follows its tab" {
  expect read_pasted("Uche\n•\t", small_network()).problems.map(it => it.line) == [2]
}

test "a vertical tab is no indent, so it's a marker like any other character" {
  expect read_pasted("\u{b}\tUche", small_network()).problems.map(it => it.line) == [1]
}
