// The company is at the top of every line, and isn't one of the network's people. Wherever a
// supervisor or a payee is an `Id?`, none is the company.
import ./spelling

pub const name = "The company"
pub const name_in_sentence = name.lower_ascii()

const key = spelling.key(name)

pub fn is_called(text: Str) -> Bool { spelling.key(text) == key }

expect is_called(each("The company", "the\u{a0} COMPANY")) and not is_called("The company, Ltd")
