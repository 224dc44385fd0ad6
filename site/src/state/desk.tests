import json
import test_tabs { css }
import ../helpers { book_with_transfer, earnings, open_with, small_book, transfer }

with test_tabs

test "a transfer isn't confirmed on figures that another tab has just changed" {
  tab = open_with(small_book())
  transfer(tab, "Ada", "Sani", 9)
  expect tab.texts(css(".balance")) == ["₦60.00 gained, ₦60.00 lost."]

  theirs = json.encode(book_with_transfer())
  tab.store(:local, "book", theirs, is_heard: false)
  tab.click("Confirm transfer")
  expect tab.stored(:local, "book") == theirs

  // With Bayo in her team, Sade falls from 70% when Ada leaves, and Pat gets the gap.
  expect tab.texts(css(".effects .name")) == ["Pat", "Sani", "Sade", "The company"]
  expect tab.texts(css(".effects .gain")) == ["+₦255.00", "₦0.00", "−₦255.00", "₦0.00"]
  tab.click("Confirm transfer")
  tab.reload()
  expect earnings(tab) == ["₦255.00", "₦115.00", "₦160.00", "₦0.00", "₦660.00"]
}
