import test_tabs { css }
import ../helpers { earnings, open_with, outline, small_book }
import ../rules/book

with test_tabs

test "from an empty page to a month's pay" {
  tab = open_with(book.empty)
  expect tab.is_visible("Begin with your network")
  tab.click("Paste an outline")
  tab.type("People", "Uche\n  Ify\n    Obi\n    Lola")
  expect tab.texts(css(".adds"))
    == ["This adds 1 regional partner, 1 supervisor, and 2 kiosk agents."]
  tab.click("Add them")
  expect outline(tab) == ["Uche", "-Ify", "--Obi", "--Lola"]

  // At the standard rates, Obi and Lola earn 40%, and their ₦5m together takes Ify to 50%.
  tab.click("Paste activity")
  tab.type("Rows", "1/5/2027, Obi, 3000000, 300\n2/5/2027, Lola, 2000000, 100")
  tab.click("Save activity")
  expect earnings(tab) == ["₦0.00", "₦40.00", "₦120.00", "₦40.00"]
}

test "an outline can't move someone who is already there" {
  tab = open_with(small_book())
  tab.click("Paste an outline")
  tab.type("People", "Sani\n  Ada\n  Obi")
  expect tab.texts(css(".problems li")) == ["Line 2: There’s already someone called Ada."]
  expect tab.is_disabled("Add them")
}

test "a list from Word is refused, and adds nobody" {
  tab = open_with(book.empty)
  tab.click("Paste an outline")
  tab.paste("People", each("•\tChidi\no\tBayo", "1.\tChidi\na.\tBayo"))
  advice = "This begins with a list marker. Take the markers out, and indent the names."
  expect tab.texts(css(".problems li")) == ["Line 1: {advice}", "Line 2: {advice}"]
  expect tab.is_disabled("Add them")
}

test "a bullet can still be followed by a space, and a name by a tab" {
  tab = open_with(book.empty)
  tab.click("Paste an outline")
  tab.paste("People", "• Chidi\n  Bayo\tIkeja")
  tab.click("Add them")
  expect outline(tab) == ["Chidi", "-Bayo"] and tab.texts(css(".who small")).last() == "Ikeja"
}
