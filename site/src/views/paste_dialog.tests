import json
import test_tabs { BrowserTab, css }
import ../helpers { chidis_book, open_with, small_book }
import ../rules/book { Book }

with test_tabs

const two_sales = "2/3/2027\tAda\t1,000\t10.01\n4/3/2027\tBayo\t2,000\t20"

fn paste(tab: BrowserTab, text: Str) {
  tab.click("Activity")
  tab.click("Paste activity")
  tab.type("Rows", text)
}

fn fees(tab: BrowserTab) -> List<Text> { tab.texts(css(".fees strong")) }

test "a paste replaces its month, so pasting it twice doesn't pay twice" {
  tab = open_with(small_book())
  paste(tab, two_sales)
  expect tab.texts(css(".months li")) == [
    "March 2027: 2 rows for 2–4 Mar, with ₦3,000.00 of volume and ₦30.01 in fees. This replaces the 4 rows already there.",
  ]

  tab.click("Save activity")
  paste(tab, two_sales)
  tab.click("Save activity")
  expect tab.texts(css(".summary dd")) == ["₦12.00", "₦0.00", "₦0.00", "₦18.01"]
  tab.click("Undo")
  expect fees(tab) == ["₦1,700.00"]
}

test "a paste can add to the month instead" {
  tab = open_with(small_book())
  paste(tab, two_sales)
  tab.click("Keep the rows that are already there")
  expect not tab.has_text(css(".months"), "replaces")
  tab.click("Save activity")
  expect fees(tab) == ["₦1,730.01"]
}

test "a file for another month opens that month, and leaves this one alone" {
  tab = open_with(small_book())
  paste(tab, "")
  tab.add_file("april.csv", "text/csv", "date,agent,amount,fee\n2027-04-01,Ada,500,5".bytes)
  tab.type(css("dialog input[type=file]"), "april.csv")
  tab.click("Save activity")
  expect tab.texts(css(".summary h2")) == ["April 2027"] and fees(tab) == ["₦5.00"]
  tab.click("Previous month")
  expect fees(tab) == ["₦1,700.00"]
}

test "one bad row holds up the paste, and the text is still there after Cancel" {
  tab = open_with(small_book())
  paste(tab, "{two_sales}\n5/3/2027\tChidi\t10\t1")
  expect tab.texts(css(".problems li")) == ["Line 3: Nobody in the network is called “Chidi”."]
  expect tab.is_disabled("Save activity")
  tab.click("Cancel")
  tab.click("Paste activity")
  expect tab.value("Rows").starts_with(two_sales) and fees(tab) == ["₦1,700.00"]
}

// A fee times a rate is then more than a browser's own numbers hold exactly.
test "the largest fees are divided to the kobo" {
  tab = open_with(small_book())
  paste(tab, "2/3/2027\tAda\t1,000,000\t99,999,999,999.99\n3/3/2027\tBayo\t100,000,000,000\t0")
  tab.click("Save activity")
  tab.reload()
  expect tab.texts(css(".summary dd"))
    == ["₦54,999,999,999.99", "₦0.00", "₦15,000,000,000.00", "₦30,000,000,000.00"]
}

test "a row isn't paid to either of two people who were saved with one name" {
  tab = open_with(small_book())
  tab.store(:local, "book", json.encode(small_book()).replace("Bayo", "ADA"))
  paste(tab, "2/3/2027\tAda\t1,000\t10\n2/3/2027\tSade\t1,000\t10")
  expect tab.texts(css(".problems li"))
    == ["Line 1: Two people are called “Ada”. Rename one of them."]
}

const december = "5/12/2026,Ada,100000,1000\n31/12/2026,Emeka,200000,2000"
const january_with_stray = "31/12/2026,Ada,50000,500\n4/1/2027,Ada,100000,1000"

test "a stray row from December doesn't wipe out December" {
  tab = open_with(chidis_book(december))
  paste(tab, january_with_stray)
  if tab.is_enabled("Save activity") { tab.click("Save activity") }
  expect tab.texts(css(".summary h2")) == ["December 2026"] and fees(tab) == ["₦3,000.00"]
}

table Month     | written: Str {
  december      | "12/2026"
  january       | "1/2027"
  next_december | "12/2027"
}

type FewMonths = List<Month> where 1 <= it.size <= 3

fn sales_in(months: [Month], day: Int) -> Text {
  months.map(month => "{day}/{month.written},Ada,100,{day}\n").join("")
}

test "with nothing chosen, a paste is saved whole if its months are empty, and else not at all" (
  had: FewMonths,
  added: FewMonths,
) {
  set_time_limit(2m)
  tab = open_with(chidis_book(sales_in(had, 1)))
  tab.click("Paste activity")
  tab.paste("Rows", sales_in(added, 2))
  if tab.is_enabled("Save activity") { tab.click("Save activity") }

  is_held_up = added.any(month => had.has(month))
  expect json.decode<Book>(tab.stored(:local, "book") else "")
    == chidis_book(sales_in(had, 1) + if is_held_up { "" } else { sales_in(added, 2) })
}
