import json
import test_tabs { css, open_tab, role }
import ../testing/chidis_cast { chidis_book, five_sales, march_closed }
import ../testing/page {
  close_month, download_pay_run, open_on_march, pay_run_summary, payments, transfer,
}

with test_tabs

test "March closes before April, and Undo opens it again" {
  set_time_limit(2m)
  tab = open_on_march(chidis_book(five_sales))
  tab.click("Statements")
  tab.click("Next month")
  expect pay_run_summary(tab) == "March 2027 has to close first."
  expect tab.count(css(".pay-run :is(button, table)")) == 0
  tab.click("Download")
  expect tab.is_disabled("Pay run (CSV)")
  tab.press("escape")

  tab.click("Previous month")
  expect tab.is_visible("Draft pay run")
  expect close_month(tab).contains("It pays 3 people a total of ₦11,000.00.")
  expect tab.texts(css(".pay-run h2")) == ["Pay run"]
  expect payments(tab) == [
    "Ada | ₦5,600.00 | ₦0.00 | ₦0.00 | ₦5,600.00 | ₦0.00",
    "Emeka | ₦3,200.00 | ₦0.00 | ₦0.00 | ₦3,200.00 | ₦0.00",
    "Chidi | ₦2,200.00 | ₦0.00 | ₦0.00 | ₦2,200.00 | ₦0.00",
  ]
  expect pay_run_summary(tab).ends_with("The company earns ₦11,000.00, with no corrections.")

  tab.click("Next month")
  expect payments(tab) == [
    "Ada | ₦800.00 | ₦0.00 | ₦0.00 | ₦800.00 | ₦0.00",
    "Emeka | ₦400.00 | ₦0.00 | ₦0.00 | ₦400.00 | ₦0.00",
  ]
  expect pay_run_summary(tab).ends_with("The company earns ₦1,800.00, with no corrections.")

  tab.click("Undo")
  expect tab.is_enabled("Close March 2027") and tab.count(css(".closed")) == 0
  tab.click("Redo")
  tab.click("Previous month")
  expect tab.texts(css(".closed")) == ["Closed"]
}

test "declining leaves the month open" {
  tab = open_on_march(chidis_book(five_sales))
  tab.click("Statements")
  tab.click("Close March 2027")
  tab.click("Cancel")
  expect tab.stored(:local, "book") == json.encode(chidis_book(five_sales))
}

test "every screen marks a closed month, and one before it, but not an open one" {
  set_time_limit(2m)
  tab = open_on_march(chidis_book(five_sales))
  close_month(tab)
  tab.click("Previous month")
  expect pay_run_summary(tab) == "It pays nobody. The company earns ₦0.00, with no corrections."
  for marks in [1, 1, 0] {
    for screen in ["Network", "Activity", "Statements", "Rates"] {
      tab.click(role(:tab, screen))
      expect tab.count(css(".closed")) == marks
    }

    tab.click("Next month")
  }
}

test "the sample has nothing closed, and a book with no rows has nothing to close" {
  tab = open_tab("/")
  tab.click("Statements")
  expect tab.is_enabled("Close December 2026") and tab.count(css(".closed")) == 0
  tab.click("Start your own")
  tab.click("Statements")
  expect pay_run_summary(tab) == "There’s no month to close yet."
}

test "a draft follows a preview, and nothing closes until that's over" {
  tab = open_on_march(chidis_book(five_sales))
  tab.click("Network")
  transfer(tab, "Ada", "Dayo", 16)
  tab.click("Statements")
  expect payments(tab).has("Dayo | ₦1,200.00 | ₦0.00 | ₦0.00 | ₦1,200.00 | ₦0.00")
  expect tab.is_disabled("Close March 2027")
  tab.click("Discard")
  expect tab.is_enabled("Close March 2027")
}

test "a preview in a closed month leaves its pay run as it was" {
  tab = open_on_march(march_closed(five_sales))
  recorded = payments(tab)
  tab.click("Network")
  transfer(tab, "Ada", "Dayo", 16)
  expect payments(tab) == recorded
}

test "a draft's download is named as one, and so is a preview's" {
  set_time_limit(2m)
  tab = open_on_march(chidis_book(five_sales))
  draft = download_pay_run(tab)
  for is_closing in [true, false] {
    tab.click("Network")
    transfer(tab, "Ada", "Dayo", 16)
    tab.click("Statements")
    expect (download_pay_run(tab) == draft) != is_closing
    tab.click("Discard")
    if is_closing { close_month(tab) }
  }

  expect tab.downloads().map(file => file.name)
    == ["pay-run-2027-03-draft.csv", "pay-run-2027-03-draft-preview.csv", "pay-run-2027-03.csv"]
}

test "a pay run's own button gives the menu's file, for a draft and in a preview too" {
  set_time_limit(2m)
  tab = open_on_march(chidis_book(five_sales))
  if each(false, true) { close_month(tab) }
  if each(false, true) {
    tab.click("Network")
    transfer(tab, "Ada", "Dayo", 16)
  }

  expect download_pay_run(tab).size == 7
  tab.click("Download the pay run")
  [from_menu, from_button] = tab.downloads() else panic("each gives one file")
  expect from_button.name == from_menu.name and from_button.text() == from_menu.text()
}

test "a month isn't closed on figures that another tab has changed since the question" {
  tab = open_on_march(chidis_book(five_sales))
  tab.click("Statements")
  tab.click("Close March 2027")
  theirs = json.encode(chidis_book("5/3/2027,Ada,100000,1000"))
  tab.store(:local, "book", theirs, is_heard: each(true, false))
  tab.click("Close the month")
  expect tab.stored(:local, "book") == theirs
  expect tab.has_text(css("body"), "Another tab has just changed the data")
  expect close_month(tab).contains("It pays 1 person a total of ₦400.00.")
}

test "the keys for Undo do nothing behind a question" {
  tab = open_on_march(chidis_book(five_sales))
  close_month(tab)
  tab.click("Next month")
  tab.click("Close April 2027")
  tab.press("ctrl+z")
  tab.click("Close the month")
  expect tab.texts(css(".summary h2, .closed")) == ["April 2027", "Closed"]
}
