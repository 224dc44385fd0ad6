const spaces = [" ", "\u{a0}", "\u{2003}", "\u{2007}", "\u{202f}", "\u{3000}"]

type Kind = Int where 0 <= it < spaces.size

test "a name is the same with any kind of space" (words: List<Text>, kind: Kind) {
  expect key(words.join(spaces[kind])) == key(words.join(" "))
}
