import json
import test_tabs { BrowserTab, css, open_tab }
import ../rules/book { Book }
import ../rules/network { Network }
import ../rules/person { Person }
import ../testing/backups { older_backup }
import ../testing/builders { march, moved, renamed }
import ../testing/chidis_cast { four_sales, march_closed }
import ../testing/page {
  earnings, find, open_backup, open_form, open_with, outline, row_of, set_last_month, transfer,
}
import ../testing/pats_cast { book_with_transfer, sade, sani, small_book, small_network }

with test_tabs

fn add(tab: BrowserTab, name: Str) {
  tab.click("Add a person")
  tab.type("Name", name)
  tab.click("Save")
}

test "a new agent joins the selected person's team" {
  tab = open_with(small_book())
  tab.click(row_of("Ada"))
  add(tab, " Chidi ")
  expect outline(tab) == ["Pat", "-Sade", "--Ada", "--Chidi", "-Sani", "--Bayo"]
  expect tab.texts(css(".person h2")) == ["Chidi"]
}

test "a name has to be given, and can't be someone else's" {
  tab = open_with(small_book())
  add(tab, "ADA")
  expect tab.has_text(css("dialog .alert"), "Two people would be called ADA.")
  tab.type("Name", each(" ", "\u{a0}"))
  expect tab.is_disabled("Save")
  tab.click("Cancel")
  expect outline(tab).size == 5
}

test "an edit keeps someone's activity and transfers" {
  tab = open_with(book_with_transfer())
  open_form(tab, "Bayo")
  tab.type("Name", "Bayo Ige")
  tab.type("First supervisor", "The company")
  tab.click("Save")
  expect tab.texts(css(".history strong")) == ["the company", "Sade"]
  expect outline(tab)[3] == "--Bayo Ige" and earnings(tab)[3] == "₦160.00"
}

test "nobody can be put under their own team, or removed while they're needed" {
  tab = open_with(small_book())
  open_form(tab, "Pat")
  tab.type("First supervisor", "Sade")
  tab.click("Save")
  expect tab.is_visible("That would put someone under their own team.")
  tab.click("Remove")
  expect tab.is_visible("Pat can’t be removed, since others report to them on some date.")
  tab.click("Cancel")
  open_form(tab, "Ada")
  tab.click("Remove")
  expect tab.is_visible("Ada can’t be removed while they have activity.")
}

test "a removed person's previewed transfer doesn't pass to the next one who's added" {
  tab = open_with(small_book())
  add(tab, "Chidi")
  transfer(tab, "Chidi", "Sani", 9)
  open_form(tab, "Chidi")
  tab.click("Remove")
  add(tab, "Dupe")
  expect outline(tab) == ["Pat", "-Sade", "--Ada", "-Sani", "--Bayo", "Dupe"]
}

test "a role is only a title, so a kiosk agent keeps their team and their pay" {
  tab = open_with(small_book())
  open_form(tab, "Sade")
  tab.type("Role", "Kiosk agent")
  tab.click("Save")
  expect outline(tab) == ["Pat", "-Sade", "--Ada", "-Sani", "--Bayo"]
  expect earnings(tab) == ["₦315.00", "₦55.00", "₦660.00", "₦0.00", "₦160.00"]
  expect tab.texts(css(".summary dd")) == ["₦875.00", "₦0.00", "₦315.00", "₦510.00"]
}

test "a form that was left open doesn't put back a supervisor whom another tab has corrected" {
  tab = open_with(small_book())
  open_form(tab, "Ada")

  other = open_tab("/")
  open_form(other, "Ada")
  other.type("First supervisor", "Sani")
  other.click("Save")

  tab.type("Place", "Kano")
  tab.click("Save")
  expect outline(other) == ["Pat", "-Sade", "-Sani", "--Ada", "--Bayo"]
}

const chidi = 6
const as_added = Person { name: "Chidi", role: :agent, first_supervisor: sade }

fn with_chidi(details: Person) -> Network { small_network().with_person(chidi, details) }

fn book_of(network: Network) -> Book { small_book().with_network(network) }

// A new name may also be someone new, who has been given the id of someone who was removed.
test "a form neither saves nor removes someone whose details have changed since it opened" {
  set_time_limit(2m)
  tab = open_with(book_of(with_chidi(as_added)))
  open_form(tab, "Chidi")
  theirs = json.encode(
    book_of(
      with_chidi(
        each(
          Person { ..as_added, name: "Dupe" },
          Person { ..as_added, role: :supervisor },
          Person { ..as_added, place: "Kano" },
          Person { ..as_added, first_supervisor: sani },
          Person { ..as_added, last_month: march(1).year_month() },
        )
      )
    )
  )

  tab.store(:local, "book", theirs)
  tab.click(each("Save", "Remove"))
  expect tab.stored(:local, "book") == theirs
  expect tab.has_text(css("dialog .alert"), "changed in another tab")
}

test "a form still saves after another tab has transferred that person, and keeps the transfer" {
  tab = open_with(book_of(with_chidi(as_added)))
  open_form(tab, "Chidi")
  tab.store(:local, "book", json.encode(book_of(moved(with_chidi(as_added), chidi, sani, 9))))
  tab.type("Name", "Chidi Eze")
  tab.click("Save")
  expect outline(tab) == ["Pat", "-Sade", "--Ada", "-Sani", "--Bayo", "--Chidi Eze"]
}

test "two pairs of namesakes can be told apart, one at a time" {
  tab = open_with(small_book())
  tab.store(
    :local,
    "book",
    json.encode(renamed(renamed(small_book(), "Bayo", "ADA"), "Sani", "SADE")),
  )
  open_form(tab, "ADA")
  tab.type("Name", "Ada Obi")
  tab.click("Save")
  expect tab.texts(css(".outline .name")) == ["Pat", "Sade", "Ada", "SADE", "Ada Obi"]
}

fn last_months(tab: BrowserTab) -> List<Text> { tab.texts(css(".last-month")) }

test "a last month is set, changed and emptied, and one Undo takes back each" {
  tab = open_with(small_book())
  open_form(tab, "Ada")
  expect tab.value("Last month") == "" and last_months(tab).is_empty()
  tab.click("Cancel")

  for month in ["2027-03", "2028-12", ""] { set_last_month(tab, "Ada", month) }
  expect last_months(tab).is_empty()
  tab.click("Undo")
  expect last_months(tab) == ["Last month: December 2028"]
  tab.click("Undo")
  expect last_months(tab) == ["Last month: March 2027"]
  tab.click("Undo")
  expect last_months(tab).is_empty() and tab.is_disabled("Undo")
}

test "a panel and a statement give the last month, before it and after it too" {
  tab = open_with(small_book())
  set_last_month(tab, "Ada", "2027-03")
  tab.click(each("Previous month", "Next month"))
  expect tab.texts(css(".person .last-month")) == ["Last month: March 2027"]
  tab.click("Statement")
  tab.set_printing(true)
  expect tab.texts(css(".statement .last-month")) == ["Last month: March 2027"]
}

test "a last month outlasts an edit, a transfer, a reload and a backup" {
  tab = open_with(small_book())
  set_last_month(tab, "Ada", "2027-12")
  tab.click("Edit")
  tab.type("Place", "Yaba")
  tab.click("Save")
  transfer(tab, "Ada", "Sani", 9)
  tab.click("Confirm transfer")
  tab.reload()
  tab.click("Your data")
  tab.click("Download a backup")

  other = open_tab("/", browser: "other")
  open_backup(other, tab.downloads()[0].text())
  open_form(other, "Ada")
  expect other.value("Last month") == "2027-12" and other.value("Place") == "Yaba"
}

test "a last month with only its year left isn't saved, and one with neither part is emptied" {
  tab = open_with(small_book())
  set_last_month(tab, "Ada", "2027-03")
  tab.click("Edit")
  tab.press_in("Last month", "backspace")
  tab.click("Save")
  expect last_months(tab) == ["Last month: March 2027"] and tab.is_visible("Edit Ada")

  tab.press_in("Last month", "tab")
  tab.press("backspace")
  tab.click("Save")
  expect last_months(tab).is_empty()
}

test "older data opens with no last months" {
  older = json.encode(small_book()).replace(`,"last_month":null`, "")
  expect not older.contains("last_month")
  expect json.decode<Book>(older) == small_book()
}

test "nobody is given the company's name" {
  tab = open_with(march_closed(four_sales))
  before = tab.stored(:local, "book")
  if each(true, false) { open_form(tab, "Dayo") } else { tab.click("Add a person") }
  tab.type("Name", "the  COMPANY")
  tab.click("Save")
  expect tab.texts(css("dialog .alert"))
    == ["“The company” means the company itself. Give them another name."]
  expect tab.stored(:local, "book") == before
}

const too_early = "A last month can’t be before January 2000. Write its year in four digits."

test "a last month before 2000 is refused, as one with a two-digit year is" {
  set_time_limit(2m)
  tab = open_with(march_closed(four_sales))
  before = tab.stored(:local, "book")
  open_form(tab, "Emeka")
  if each(true, false) {
    tab.focus("Last month")
    for key in ["1", "2", "tab", "2", "7"] { tab.press(key) }
  } else {
    tab.type("Last month", "1999-12")
  }

  tab.click("Save")
  expect tab.texts(css("dialog .alert")) == [too_early] and tab.stored(:local, "book") == before
  tab.click("Cancel")
  expect outline(tab).last() == "--Emeka"

  for month in ["2000-01", "2027-12"] { set_last_month(tab, "Emeka", month) }
  expect last_months(tab) == ["Last month: December 2027"]
  tab.click("Undo")
  expect last_months(tab) == ["Last month: January 2000"]
}

test "an older last month in the year 27 opens, and has to be mended when that person is edited" {
  set_time_limit(2m)
  tab = open_tab("/")
  open_backup(tab, older_backup.bytes)
  find(tab, "Emeka")
  tab.click("Edit")
  expect tab.value("Last month") == "0027-12"
  tab.click("Save")
  expect tab.texts(css("dialog .alert")) == [too_early]
  tab.type("Last month", "2027-12")
  tab.click("Save")
  expect outline(tab).has("--Emeka")
}
