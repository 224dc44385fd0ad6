type Word = ade | adeyemi | eze | kano
type Words = List<Word> where 1 <= it.size <= 3
type Spelling = Int where 0 <= it <= 4

fn plain(words: [Word]) -> Text { words.map(word => word.name).join(" ") }

fn spelled(words: [Word], spelling: Spelling) -> Text {
  space = [" ", "   ", "\u{a0}", "\t", " \u{202f}"][spelling]
  text = plain(words).replace(" ", space)
  [
    copy text,
    text.upper_ascii(),
    "{space}{text}",
    "{text}{space}",
    text.replace("e", "E"),
  ][spelling]
}

test "a search offers whole names and then the rest in order, whatever the case and spaces" (
  people: List<(Words, Word?, Spelling)>,
  typed: Words,
  spelling: Spelling,
) {
  var everyone = List<(List<Word>, Word?, Spelling)>()
  for _ in 0..each(0, 50) { everyone.push((typed[..] + [Word.kano], Word.eze, spelling)) }
  for (name, place, written) in people { everyone.push((name, place, written)) }

  var options = List<Candidate>(), whole = List<Id?>(), partial = List<Id?>()
  for id, (name, place, written) in everyone {
    detail = place?.name else ""
    options.push(Candidate { id, name: spelled(name, written), detail })
    if name == typed {
      whole.push(id)
    } else if "{plain(name)} {detail}".contains(plain(typed)) {
      partial.push(id)
    }
  }

  expected = whole + partial
  expect offered(options, spelled(typed, spelling)).map(it => it.id)
    == expected[..min(expected.size, 50)]
}

fn names_offered(typed: Str) -> List<Text> {
  options =
    ["Adeyemi", "Adé", "Ade", "Bọ́lá"].map(name => Candidate { id: none, name, detail: "Ọ̀yọ́" })
  offered(options, typed).map(it => copy it.name)
}

test "accents needn't be typed, and tell two whole names apart if they are" {
  expect names_offered("ade") == ["Ade", "Adé", "Adeyemi"]
  expect names_offered(each("ADÉ", "ade\u{301}")) == ["Adé", "Ade", "Adeyemi"]
  expect names_offered("bola oyo") == ["Bọ́lá"]
}

expect names_offered(each("", " \u{a0}")) == ["Adeyemi", "Adé", "Ade", "Bọ́lá"]
