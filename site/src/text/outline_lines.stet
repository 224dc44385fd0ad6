// Reads each line of a pasted outline, such as "Ada Obi, Ikeja", as an indent, a name and a place.
import unicode
import ../rules/directory { Directory }
import ../rules/network { Network }
import ../rules/spelling

pub data Line { number: Int, indent: Int, name: Text, place: Text, has_marker: Bool }

// The network's names, and the most parts that commas divide one into.
data Names { by_name: Directory, most_parts: Int }

const tab_width = 4

// A place follows a tab, as it does in a spreadsheet, or else a comma. A name in the network may
// have commas of its own, so the longest one that fits is kept whole.
fn name_and_place(text: Str, names: Names) -> (Text, Text) {
  if text.cut('\t') is (name, some(place)) { return (name, place) }

  parts = text.split(',').list()
  var count = min(parts.size, names.most_parts)
  while count > 1 and names.by_name.find(parts[..count].join(",")) == :nobody { count -= 1 }
  (parts[..count].join(","), parts[count..].join(","))
}

// Bullets are dropped.
fn read_line(text: Str, number: Int, names: Names) -> Line {
  spaced = text.replace("\t", " ".repeat(tab_width))
  indent = spaced.bytes.find_where(byte => byte != ' ') else 0

  words = text.trim()
  bare =
    words.strip_prefix("- ") else words.strip_prefix("* ") else words.strip_prefix("• ") else words
  (name, place) = name_and_place(bare, names)
  Line { number, indent, name: name.trim(), place: place.trim(), has_marker: has_list_marker(text) }
}

// Word writes a list as a marker, a tab and a name, with nothing to show how deeply it's nested.
fn has_list_marker(text: Str) -> Bool {
  (marker, some(_)) = text.trim_start().cut('\t') else return false
  if unicode.grapheme_count(marker) == 1 { return true }

  label = marker.strip_suffix(".") else marker.strip_suffix(")") else return false
  label.bytes.all(byte => byte.is_digit())
    or (unicode.grapheme_count(label) == 1 and label.chars.any(unicode.is_letter))
}

// Blank lines are left out.
pub fn read_lines(text: Str, network: Network) -> List<Line> {
  by_name = Directory(network.people)
  most_parts = by_name.matches.map((key, _) => key.split(',').list().size).max() else 1
  names = Names { by_name, most_parts }

  var outline = List<Line>()
  for index, written in spelling.plain_spaces(text).lines() {
    if not written.is_blank() { outline.push(read_line(written, index + 1, names)) }
  }

  outline
}
