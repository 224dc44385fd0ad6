import json
import test_tabs { css, open_blank_tab, open_tab }
import ../testing/builders { renamed }
import ../testing/page { earnings, open_backup, open_with, outline, problems, transfer }
import ../testing/pats_cast { book_with_transfer, small_book }

with test_tabs

test "the untouched sample makes way at once, and stays away" {
  tab = open_tab("/")
  tab.click("Try moving Emeka Obi to Ngozi Eze")
  tab.click("Start your own")
  expect tab.count(css(".preview")) == 0
  tab.reload()
  expect tab.is_visible("Begin with your network") and not tab.is_visible("Start your own")
}

test "someone's own work is only replaced if they agree, and Undo brings it back" {
  tab = open_with(small_book())
  for answer in ["Cancel", "Replace"] {
    expect outline(tab).size == 5
    tab.click("Your data")
    tab.click("Load the sample")
    tab.click(answer)
  }

  expect tab.is_visible("Folake Adeyemi")
  tab.click("Undo")
  expect earnings(tab) == ["₦315.00", "₦55.00", "₦660.00", "₦0.00", "₦160.00"]
}

test "a backup opens in another browser" {
  tab = open_with(book_with_transfer())
  tab.click("Your data")
  tab.click("Download a backup")

  other = open_tab("/", browser: "laptop")
  open_backup(other, tab.downloads()[0].body)
  expect outline(other) == ["Pat", "-Sade", "--Ada", "--Bayo", "-Sani"]
  expect earnings(other) == ["₦0.00", "₦370.00", "₦660.00", "₦160.00", "₦0.00"]
}

test "another file isn't taken for a backup" {
  tab = open_with(small_book())
  open_backup(tab, "\{}".bytes)
  expect tab.is_visible("That file isn’t a backup from this page.") and outline(tab).size == 5
}

test "a backup in which two people have one name can't pay the wrong one" {
  tab = open_tab("/")
  open_backup(tab, json.encode(renamed(small_book(), "Bayo", "ADA")).bytes)
  tab.click("Paste activity")
  tab.type("Rows", "2/3/2027,Ada,1000,10")
  expect problems(tab) == ["Line 1: Two people are called “Ada”. Rename one of them."]
}

test "the page opens its own backup of a book that has namesakes" {
  tab = open_with(small_book())
  tab.store(:local, "book", json.encode(renamed(small_book(), "Bayo", "ADA")))
  tab.click("Your data")
  tab.click("Download a backup")

  other = open_tab("/", browser: "laptop")
  open_backup(other, tab.downloads()[0].body)
  expect other.texts(css(".outline .name")) == ["Pat", "Sade", "Ada", "Sani", "ADA"]
}

const fee_above_amount = `{"network":{"people":[[1,{"name":"Ada","role":"agent","place":"","transfers":[]}]]},"entries":[{"date":"2027-03-01","agent":1,"amount":100,"fee":25050}],"plans":{},"is_sample":false}`

test "a saved fee that's above its amount still opens and pays, and so does its backup" {
  tab = open_tab("/")
  if each(true, false) {
    open_backup(tab, fee_above_amount.bytes)
  } else {
    tab.store(:local, "book", fee_above_amount)
  }

  tab.reload()
  expect tab.texts(css(".summary dd")) == ["₦100.20", "₦0.00", "₦0.00", "₦150.30"]
}

test "the page says if what's saved can't be read" {
  tab = open_blank_tab()
  tab.store(:local, "book", "damaged")
  tab.visit("/")
  expect tab.has_text(css(".storage"), "can’t be read")
}

test "a change that can't be stored isn't called saved, and is still in a backup" {
  tab = open_with(small_book())
  tab.set_storage_full(true)
  transfer(tab, "Ada", "Sani", 9)
  tab.click("Confirm transfer")
  expect not tab.is_visible("Saved 1 transfer from 9 Mar 2027.")
  tab.click("Download a backup now")
  expect tab.downloads()[0].text().contains(`"transfers":[{"from":"2027-03-09","to":3}]`)

  tab.set_storage_full(false)
  transfer(tab, "Bayo", "Sade", 9)
  tab.click("Confirm transfer")
  expect tab.is_visible("Saved 1 transfer from 9 Mar 2027.")
  tab.reload()
  expect outline(tab) == ["Pat", "-Sade", "--Bayo", "-Sani", "--Ada"]
}

test "a backup takes the place of what can't be read" {
  tab = open_blank_tab()
  tab.store(:local, "book", "damaged")
  tab.visit("/")
  open_backup(tab, json.encode(small_book()).bytes)
  tab.reload()
  expect outline(tab).size == 5 and tab.stored(:local, "book.unread") == "damaged"
}

test "the browser asks before a change that isn't stored is left behind, and only then" {
  tab = open_with(small_book())
  is_full = each(true, false)
  tab.set_storage_full(is_full)
  transfer(tab, "Ada", "Sani", 9)
  tab.click("Confirm transfer")
  tab.reload()
  expect tab.browser_messages().has("Leave site?") == is_full
}
