import json
import test_tabs { BrowserTab, css }
import ../rules/book { Book }
import ../rules/paste { Choice }
import ../testing/builders { renamed }
import ../testing/chidis_cast { chidis_book, four_sales, march_closed }
import ../testing/page {
  add_rows, download_pay_run, earnings, open_with, paste_rows, problems, transfer,
}
import ../testing/pats_cast { small_book }

with test_tabs

const two_sales = "2/3/2027\tAda\t1,000\t10.01\n4/3/2027\tBayo\t2,000\t20"

fn fees(tab: BrowserTab) -> List<Text> { tab.texts(css(".fees strong")) }

// The months are counted from 1, in the order that they're listed.
fn option(month: Int, choice: Choice) -> Text {
  css(".months li:nth-child({month}) input[value={choice.name}]")
}

fn replace_month(tab: BrowserTab) {
  tab.click("Replace its saved rows")
  tab.click("Save activity")
}

test "a paste can replace its month, so pasting it twice doesn't pay twice" {
  tab = open_with(small_book())
  paste_rows(tab, two_sales)
  expect tab.texts(css(".months p")) == [
    "March 2027: 2 pasted rows for 2–4 Mar, with ₦3,000.00 of volume and ₦30.01 in fees.",
    "It already has 4 saved rows, with ₦1,700.00 in fees.",
  ]

  replace_month(tab)
  paste_rows(tab, two_sales)
  replace_month(tab)
  expect tab.texts(css(".summary dd")) == ["₦12.00", "₦0.00", "₦0.00", "₦18.01"]
  tab.click("Undo")
  expect fees(tab) == ["₦1,700.00"]
}

test "a paste can add to the month instead" {
  tab = open_with(small_book())
  paste_rows(tab, two_sales)
  tab.click("Replace its saved rows")
  tab.click("Add to its saved rows")
  expect not tab.is_checked("Replace its saved rows")
  tab.click("Save activity")
  expect fees(tab) == ["₦1,730.01"]
}

test "a file for another month opens that month, and leaves this one alone" {
  tab = open_with(small_book())
  paste_rows(tab, "")
  tab.add_file("april.csv", "text/csv", "date,agent,amount,fee\n2027-04-01,Ada,500,5".bytes)
  tab.type(css("dialog input[type=file]"), "april.csv")
  tab.click("Save activity")
  expect tab.texts(css(".summary h2")) == ["April 2027"] and fees(tab) == ["₦5.00"]
  tab.click("Previous month")
  expect fees(tab) == ["₦1,700.00"]
}

test "one bad row holds up the paste, and the text is still there after Cancel" {
  tab = open_with(small_book())
  paste_rows(tab, "{two_sales}\n5/3/2027\tChidi\t10\t1")
  expect problems(tab) == ["Line 3: Nobody in the network is called “Chidi”."]
  expect tab.is_disabled("Save activity")
  tab.click("Cancel")
  tab.click("Paste activity")
  expect tab.value("Rows").starts_with(two_sales) and fees(tab) == ["₦1,700.00"]
}

test "a paste counts all of its problems, and lists the first six" {
  (count, heading, listed) =
    each((8, "8 lines need", 6), (6, "6 lines need", 6), (1, "1 line needs", 1))
  tab = open_with(march_closed(four_sales))
  paste_rows(tab, "8/4/2027,Zed,1000,10\n".repeat(count))
  expect tab.texts(css(".problems strong")) == ["{heading} mending first."]

  var expected =
    List.filled_by(listed, at => "Line {at + 1}: Nobody in the network is called “Zed”.")
  if count == 8 { expected.push("And 2 more.") }
  expect problems(tab) == expected
}

// A fee times a rate is then more than a browser's own numbers hold exactly.
test "the largest fees are divided to the kobo" {
  tab = open_with(small_book())
  paste_rows(
    tab,
    "2/3/2027\tAda\t1,000,000\t0\n2/3/2027\tAda\t0\t99,999,999,999.99\n3/3/2027\tBayo\t100,000,000,000\t0",
  )
  replace_month(tab)
  tab.reload()
  expect tab.texts(css(".summary dd"))
    == ["₦54,999,999,999.99", "₦0.00", "₦15,000,000,000.00", "₦30,000,000,000.00"]
}

test "a row isn't paid to either of two people who were saved with one name" {
  tab = open_with(small_book())
  tab.store(:local, "book", json.encode(renamed(small_book(), "Bayo", "ADA")))
  paste_rows(tab, "2/3/2027\tAda\t1,000\t10\n2/3/2027\tSade\t1,000\t10")
  expect problems(tab) == ["Line 1: Two people are called “Ada”. Rename one of them."]
}

const december = "5/12/2026,Ada,100000,1000\n31/12/2026,Emeka,200000,2000"
const january_with_stray = "31/12/2026,Ada,50000,500\n4/1/2027,Ada,100000,1000"

test "a stray row from December doesn't wipe out December" {
  tab = open_with(chidis_book(december))
  paste_rows(tab, january_with_stray)
  if tab.is_enabled("Save activity") { tab.click("Save activity") }
  expect tab.texts(css(".summary h2")) == ["December 2026"] and fees(tab) == ["₦3,000.00"]
}

// Returns what Ada, Emeka and the company get, in a month of Chidi's book that pays nobody else.
fn pay(tab: BrowserTab) -> List<Text> {
  [chidi, bayo, ada, dayo, emeka] = earnings(tab) else panic("there are five people")
  expect [chidi, bayo, dayo] == ["₦0.00", "₦0.00", "₦0.00"]
  [ada, emeka, tab.texts(css(".summary dd"))[3]]
}

test "December is added to, left alone or replaced, and January is saved either way" {
  set_time_limit(2m)
  (choice, count, ada, emeka, company) = each(
    (Choice.add, "2 rows", "₦600.00", "₦800.00", "₦2,100.00"),
    (:leave_alone, "1 row", "₦400.00", "₦800.00", "₦1,800.00"),
    (:replace, "2 rows", "₦200.00", "₦0.00", "₦300.00"),
  )
  tab = open_with(chidis_book(december))
  paste_rows(tab, january_with_stray)
  expect tab.texts(css(".months p")) == [
    "December 2026: 1 pasted row for 31 Dec, with ₦50,000.00 of volume and ₦500.00 in fees.",
    "It already has 2 saved rows, with ₦3,000.00 in fees.",
    "January 2027: 1 pasted row for 4 Jan, with ₦100,000.00 of volume and ₦1,000.00 in fees.",
  ]
  expect tab.is_disabled("Save activity") and tab.count(css(".months fieldset")) == 1

  tab.click(option(1, choice))
  tab.click("Save activity")
  expect tab.is_visible("Saved {count} of activity.")

  // The page moves to January only if nothing was saved for December.
  tab.click("Network")
  if choice == :leave_alone { tab.click("Previous month") }
  expect pay(tab) == [ada, emeka, company]
  tab.click("Next month")
  expect pay(tab) == ["₦400.00", "₦0.00", "₦600.00"]
}

test "each month has its own choice, and one Undo takes back the whole paste" {
  tab = open_with(chidis_book(december))
  paste_rows(tab, january_with_stray)
  tab.click("Leave it alone, and drop its pasted rows")
  tab.click("Save activity")

  paste_rows(tab, "31/12/2026,Ada,50000,500\n4/1/2027,Ada,100000,900")
  expect tab.count(css(".months input:checked")) == 0
  tab.click(option(1, :add))
  expect tab.is_disabled("Save activity")
  tab.click(option(2, :replace))
  expect tab.count(css(".months input:checked")) == 2
  tab.click("Save activity")
  expect fees(tab) == ["₦900.00"]
  tab.click("Previous month")
  expect fees(tab) == ["₦3,500.00"]

  tab.click("Undo")
  expect fees(tab) == ["₦1,000.00"]
  tab.click("Previous month")
  expect fees(tab) == ["₦3,000.00"]
}

type Interruption = typing | file | cancel

test "the choices are cleared by new text, whether it's typed or from a file, and by Cancel" {
  set_time_limit(2m)
  tab = open_with(small_book())
  paste_rows(tab, two_sales)
  tab.click("Replace its saved rows")
  expect tab.is_enabled("Save activity")

  match each(Interruption.all) {
    :typing => tab.press_in("Rows", "0")
    :file => {
      tab.add_file("march.csv", "text/csv", "2027-03-01,Ada,500,5".bytes)
      tab.type(css("dialog input[type=file]"), "march.csv")
    }
    :cancel => {
      tab.click("Cancel")
      tab.click("Paste activity")
    }
  }

  expect tab.is_disabled("Save activity") and not tab.is_checked("Replace its saved rows")
}

test "a month needs a choice once another tab has filled it" {
  tab = open_with(chidis_book(""))
  paste_rows(tab, january_with_stray)
  theirs = json.encode(chidis_book(december))
  tab.store(:local, "book", theirs, is_heard: false)
  tab.click("Save activity")
  expect tab.stored(:local, "book") == theirs and tab.is_disabled("Save activity")
  expect tab.is_visible("It already has 2 saved rows, with ₦3,000.00 in fees.")
}

test "a choice that's no longer on the screen drops no rows" {
  tab = open_with(chidis_book(december))
  paste_rows(tab, january_with_stray)
  tab.click(option(1, :leave_alone))
  tab.store(:local, "book", json.encode(chidis_book("")))
  expect tab.count(css(".months fieldset")) == 0
  tab.click("Save activity")
  expect tab.is_visible("Saved 2 rows of activity.") and fees(tab) == ["₦500.00"]
}

fn sales_in(months: [Text], day: Int) -> Text {
  months.map(month => "{day}/{month},Ada,100,{day}\n").join("")
}

const some_months: List<List<Text>> = [
  ["12/2026"],
  ["12/2027"],
  ["12/2026", "1/2027"],
  ["12/2027", "1/2027"],
]

test "with nothing chosen, a paste is saved whole if its months are empty, and else not at all" {
  set_time_limit(2m)
  (had, added) = (each(some_months), each(some_months))
  tab = open_with(chidis_book(sales_in(had, 1)))
  tab.click("Paste activity")
  tab.paste("Rows", sales_in(added, 2))
  if tab.is_enabled("Save activity") { tab.click("Save activity") }

  is_held_up = added.any(month => had.has(month))
  expect json.decode<Book>(tab.stored(:local, "book") else "")
    == chidis_book(sales_in(had, 1) + if is_held_up { "" } else { sales_in(added, 2) })
}

test "a fee may equal its amount, and any fee may be charged on an amount of 0" {
  tab = open_with(chidis_book(""))
  paste_rows(tab, "1/3/2027,Ada,100,100.01\n2/3/2027,Ada,0,50")
  expect problems(tab)
    == ["Line 1: The fee, ₦100.01, is more than the amount, ₦100.00. Are they swapped?"]
  expect tab.is_disabled("Save activity")

  tab.type("Rows", "1/3/2027,Ada,100,100\n2/3/2027,Ada,0,50")
  tab.click("Save activity")
  tab.click("Network")
  expect pay(tab) == ["₦60.00", "₦0.00", "₦90.00"]
}

test "a row is credited along the line of its Lagos day" {
  set_time_limit(2m)
  (clock, notices, chidi, dayo) =
    each(("23:00:00Z", 1, "₦0.00", "₦100.00"), ("22:59:59Z", 0, "₦100.00", "₦0.00"))
  tab = open_with(chidis_book(""))
  transfer(tab, "Ada", "Dayo", 16)
  tab.click("Confirm transfer")
  expect tab.is_visible("Saved 1 transfer from 16 Mar 2027.")

  paste_rows(tab, "1/3/2027,Emeka,5000000,10000\n2027-03-15T{clock},Ada,100000,1000")
  expect tab.texts(css(".changed-day"))
    == List.filled(notices, "1 row changed day, to the date in Lagos.")
  tab.click("Save activity")
  tab.click("Network")
  expect tab.texts(css(".outline .name")) == ["Chidi", "Bayo", "Dayo", "Ada", "Emeka"]
  expect earnings(tab) == [chidi, "₦0.00", dayo, "₦400.00", "₦5,000.00"]
  expect tab.texts(css(".summary dd")).last() == "₦5,500.00"
}

test "a row that didn't succeed is a problem, and the rest save once it's taken out" {
  set_time_limit(2m)
  tab = open_with(march_closed(four_sales))
  sound = "Date,Agent,Amount,Fee,{each("Status", "TRANSACTION STATUS")}\n8/4/2027,Emeka,100000,1000,SUCCESSFUL"
  others = """
    8/4/2027,Emeka,5000000,10000,FAILED
    9/4/2027,Emeka,100000,1000,Reversed
    9/4/2027,Emeka,100000,1000,
    """

  paste_rows(tab, "{sound}\n{others}")
  expect problems(tab) == [
    "Line 3: The status is “FAILED”, so this isn’t a sale. Take the row out.",
    "Line 4: The status is “Reversed”, so this isn’t a sale. Take the row out.",
    "Line 5: The status is blank, so this isn’t a sale. Take the row out.",
  ]
  expect tab.is_disabled("Save activity") and not tab.is_visible("Add to its saved rows")

  tab.click("Cancel")
  add_rows(tab, sound)
  expect download_pay_run(tab)[5..]
    == ["Emeka,400.00,0.00,0.00,400.00,0.00", "The company,1800.00,0.00,,,"]
}
