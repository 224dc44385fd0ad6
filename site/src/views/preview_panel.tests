import json
import test_tabs { css, role }
import time { Date }
import ../rules/book { Book }
import ../rules/payout { Entry }
import ../testing/builders { moved }
import ../testing/page { earnings, open_with, outline, row_of, rows, styles, transfer }
import ../testing/pats_cast { ada, book_with_transfer, sade, sani, small_book, small_network }

with test_tabs

const as_saved: List<Text> = ["Pat", "-Sade", "--Ada", "-Sani", "--Bayo"]
const ada_with_sani: List<Text> = ["Pat", "-Sade", "-Sani", "--Ada", "--Bayo"]

test "a drag previews the changed rates and earnings, and saves nothing" {
  tab = open_with(small_book())
  transfer(tab, "Ada", "Sani", 9)
  expect tab.texts(css(".moves p")) == ["Ada leaves Sade for Sani."]
  expect tab.texts(css(".effects .name")) == ["Sani", "Pat", "The company"]
  expect tab.texts(css(".effects .gain")) == ["+₦60.00", "−₦60.00", "₦0.00"]
  expect tab.texts(css(".effects .why")) == ["40% → 55%", "70%", "keeps ₦510.00"]
  expect tab.texts(css(".effects .volumes")) == ["Branch volume ₦600,000 → ₦1.8m"]
  expect styles(tab, [".effects li:first-child .up", ".effects .down"])
    == ["width: 50%;", "width: 50%;"]
  expect tab.texts(css(".balance")) == ["₦60.00 gained, ₦60.00 lost."]

  expect outline(tab) == ada_with_sani
  expect earnings(tab) == ["₦255.00", "₦55.00", "₦60.00", "₦660.00", "₦160.00"]
  expect tab.texts(css(".outline .gain")) == ["−₦60.00", "+₦60.00"]
  expect tab.texts(css(".summary dd")) == ["₦820.00", "₦115.00", "₦255.00", "₦510.00"]

  tab.reload()
  expect outline(tab) == as_saved
}

test "every screen shows the preview's figures" {
  tab = open_with(small_book())
  transfer(tab, "Ada", "Sani", 9)
  expect tab.texts(css("[data-person] .volume")) == ["₦3.3m", "₦1.5m", "₦1.8m", "₦1.2m", "₦600,000"]
  expect tab.texts(css("[data-person] .rate")) == ["70%", "55%", "40% → 55%", "55%", "40%"]
  tab.click(row_of("Sani"))
  expect tab.texts(css(".person dd")) == ["₦60.00", "₦1.8m", "55%"]

  tab.click("Activity")
  expect rows(tab, ".activity")[0] == "9 Mar | Ada | Sani | ₦900,000.00 | ₦1,000.00 | ₦300.00"

  tab.click("Statements")
  expect rows(tab, ".payees")[3]
    .ends_with("Sani | Supervisor | — | ₦1,800,000.00 | 40% → 55% | ₦60.00 | +₦60.00")

  // What new rates would do is counted from the preview, so Sani's gain isn't put down to them.
  tab.click("Rates")
  tab.type("Rate for tier 3", "80")
  expect tab.texts(css(".effects .gain")) == ["+₦170.00", "−₦170.00"]
}

test "sliding the date moves the transfer, and confirming saves it from that date" {
  tab = open_with(small_book())
  transfer(tab, "Ada", "Sani", 9)
  tab.type("Day of the month", "10")
  expect tab.is_visible("Nobody’s rate or earnings change this month.")
  tab.click("A day earlier")
  expect tab.texts(css(".balance")) == ["₦60.00 gained, ₦60.00 lost."]
  tab.click("A day later")
  tab.click("Confirm transfer")
  expect tab.count(css(".preview")) == 0

  tab.reload()
  tab.type("Day of the month", "9")
  expect outline(tab) == as_saved
  tab.type("Day of the month", "10")
  expect outline(tab) == ada_with_sani
  expect tab.texts(css(".outline .transfer")) == ["transfer on 10 Mar"]
}

test "a preview can be discarded, dragged back, or cut down to fewer people" {
  tab = open_with(small_book())
  transfer(tab, "Ada", "Sani", 9)
  tab.click("Discard")
  expect outline(tab) == as_saved

  transfer(tab, "Ada", "Sani", 9)
  transfer(tab, "Ada", "Sade", 9)
  expect outline(tab) == as_saved and tab.count(css(".preview")) == 0

  transfer(tab, "Ada", "Sani", 9)
  transfer(tab, "Bayo", "Sade", 9)
  expect tab.is_enabled("Confirm transfers")
  tab.click("Leave Bayo in place")
  expect outline(tab) == ada_with_sani
}

test "a drag that's canceled, or that stays in the same team, changes nothing" {
  tab = open_with(book_with_transfer())
  tab.point_at(row_of("Ada"), 5.0, 5.0)
  tab.pointer_down()
  tab.point_at(row_of("Sani"), 5.0, 8.0)
  tab.press("escape")
  tab.pointer_up()
  tab.drag(row_of("Ada"), row_of("Sade"))
  expect tab.is_visible("Ada already reports to Sade on 15 Mar.")
  expect tab.count(css(".preview")) == 0
}

test "a transfer that would close a loop later can't be confirmed" {
  tab = open_with(Book { ..small_book(), network: moved(small_network(), sani, sade, 20) })
  transfer(tab, "Sade", "Sani", 10)
  expect tab.has_text(css(".preview .alert"), "under their own team on 20 Mar 2027")
  expect tab.is_disabled("Confirm transfer") and outline(tab) == as_saved
}

test "the preview says when a transfer ends, and when it does nothing" {
  tab = open_with(book_with_transfer())
  transfer(tab, "Bayo", "Pat", 5)
  expect tab.texts(css(".moves p"))
    == ["Bayo leaves Sani for Pat, until the transfer on 12 Mar 2027."]

  transfer(tab, "Bayo", "Sade", 5)
  tab.type("Day of the month", "20")
  expect tab.texts(css(".moves p")) == ["Bayo already reports to Sade on this date."]
  expect tab.is_disabled("Confirm transfer")
}

test "a backdated transfer warns of the later months that it reaches" {
  sale = Entry { date: Date { year: 2027, month: 4, day: 2 }, agent: ada, amount: 5, fee: 1 }
  tab = open_with(small_book().with_entries([sale]))
  tab.click("Previous month")
  transfer(tab, "Ada", "Sani", 9)
  expect tab.is_visible("This may also change April 2027, which these figures leave out.")
}

test "confirming keeps what another tab has just saved" {
  tab = open_with(small_book())
  transfer(tab, "Ada", "Sani", 9)
  tab.store(:local, "book", json.encode(book_with_transfer()), is_heard: false)
  tab.click("Confirm transfer")
  tab.click("Confirm transfer")
  tab.type("Day of the month", "20")
  expect outline(tab) == ["Pat", "-Sade", "--Bayo", "-Sani", "--Ada"]
}

test "a transfer isn't confirmed if it would close a loop with what another tab has just saved" {
  tab = open_with(small_book())
  transfer(tab, "Sade", "Sani", 10)
  theirs = json.encode(Book { ..small_book(), network: moved(small_network(), sani, sade, 20) })
  tab.store(:local, "book", theirs, is_heard: false)
  tab.click("Confirm transfer")
  expect tab.has_text(css(".preview .alert"), "under their own team on 20 Mar 2027.")
  expect tab.is_disabled("Confirm transfer")
  expect tab.stored(:local, "book") == theirs
}

test "another screen doesn't say that it shows a transfer that's refused" {
  tab = open_with(Book { ..small_book(), network: moved(small_network(), sani, sade, 20) })
  transfer(tab, "Sade", "Sani", 10)
  tab.click("Statements")
  expect tab.texts(css(".banner span"))
    == ["These are the saved figures, since the preview from 10 Mar 2027 can’t be made."]
}

test "every screen says that it's previewing just when there's a transfer to confirm" {
  tab = open_with(Book { ..small_book(), network: moved(small_network(), sani, sade, 20) })

  // These are a sound transfer, one that closes a loop, and one that's already in force by then.
  (name, to, day) = each(("Ada", "Sani", 10), ("Sade", "Sani", 10), ("Sani", "Sade", 25))
  transfer(tab, name, to, 10)
  tab.type("Day of the month", "{day}")
  can_confirm = tab.is_enabled("Confirm transfer")
  expect can_confirm == (name == "Ada")

  for screen in ["Activity", "Statements", "Rates"] {
    tab.click(role(:tab, screen))
    expect tab.has_text(css(".banner"), "You’re previewing") == can_confirm
    expect tab.has_text(css(".banner"), "These are the saved figures") != can_confirm
  }
}
