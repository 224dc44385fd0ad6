import json
import test_tabs { BrowserTab, css }
import ../rules/book { Book }
import ../rules/payout { Entry }
import ../testing/builders { march }
import ../testing/chidis_cast { four_sales, march_closed }
import ../testing/edits { Edit, book_to_edit, prepare }
import ../testing/page { earnings, open_on_march, open_with, outline, transfer }
import ../testing/pats_cast { book_with_transfer, small_book }

with test_tabs

test "a transfer isn't confirmed on figures that another tab has just changed" {
  tab = open_with(small_book())
  transfer(tab, "Ada", "Sani", 9)
  expect tab.texts(css(".balance")) == ["₦60.00 gained, ₦60.00 lost."]

  theirs = json.encode(book_with_transfer())
  tab.store(:local, "book", theirs, is_heard: false)
  tab.click("Confirm transfer")
  expect tab.stored(:local, "book") == theirs

  // With Bayo in her team, Sade falls from 70% when Ada leaves, and Pat gets the gap.
  expect tab.texts(css(".effects .name")) == ["Pat", "Sani", "Sade", "The company"]
  expect tab.texts(css(".effects .gain")) == ["+₦255.00", "₦0.00", "−₦255.00", "₦0.00"]
  tab.click("Confirm transfer")
  tab.reload()
  expect earnings(tab) == ["₦255.00", "₦115.00", "₦160.00", "₦0.00", "₦660.00"]
}

// Returns what another tab would store on adding a sale to March, for a fee of ₦1.
fn with_their_sale(book: Book) -> Text {
  sale = Entry { ..book.entries[0], date: march(30), amount: 10_000, fee: 100 }
  json.encode(book.with_entries([sale]))
}

test "a change is only ever made to the book that's on the screen" {
  set_time_limit(2m)
  kind = each(Edit.all)
  tab = open_on_march(book_to_edit())
  prepare(tab, kind)
  theirs = with_their_sale(book_to_edit())
  tab.store(:local, "book", theirs, is_heard: false)

  tab.click(kind.button)
  expect tab.stored(:local, "book") == theirs
  expect tab.has_text(css("body"), "Another tab has just changed the data")
  expect tab.texts(css(".fees strong")) == ["₦22,001.00"]

  // Nothing that was typed or dragged has been lost.
  tab.click(kind.button)
  expect tab.stored(:local, "book") != theirs
}

// After a save has failed, a tab keeps its own book and hears of no other.
fn fail_to_save(tab: BrowserTab, day: Int) {
  tab.set_storage_full(true)
  transfer(tab, "Ada", "Pat", day)
  tab.click("Confirm transfer")
  tab.set_storage_full(false)
}

test "Undo after a failed save doesn't erase what another tab has saved since" {
  tab = open_with(book_with_transfer())
  fail_to_save(tab, 20)
  theirs = with_their_sale(book_with_transfer())
  tab.store(:local, "book", theirs)
  tab.click("Undo")
  expect tab.stored(:local, "book") == theirs

  // This tab has nothing left that isn't stored, so it catches up.
  expect tab.texts(css(".fees strong")) == ["₦1,701.00"] and tab.count(css(".storage")) == 0
}

test "after a failed save, no other button erases that work either, and the page says to reload" {
  set_time_limit(2m)
  presses: List<Text> =
    each(["Undo", "Redo"], ["Your data", "Start empty", "Replace"], ["Activity", "Clear the month"])
  tab = open_with(book_with_transfer())
  for day in [20, 19] { fail_to_save(tab, day) }
  theirs = with_their_sale(book_with_transfer())
  tab.store(:local, "book", theirs)
  for button in presses {
    tab.click(button)
    expect tab.stored(:local, "book") == theirs
  }

  expect tab.has_text(css(".storage"), "reload")
}

test "Undo goes back 30 changes, and no further" {
  set_time_limit(3m)
  tab = open_with(march_closed(four_sales))
  tab.reload()
  for number in 1..=31 {
    tab.click("Add a person")
    tab.type("Name", "Kiosk {number}")
    tab.click("Save")
  }

  for _ in 0..30 { tab.click("Undo") }
  expect tab.is_disabled("Undo") and outline(tab)[5..] == ["Kiosk 1"]
}
