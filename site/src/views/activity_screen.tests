import test_tabs { BrowserTab, css, open_tab, role, wait }
import ../testing/builders { moved }
import ../testing/chidis_cast {
  chidis_book, five_sales, four_sales, march_closed, move_ada_to_dayo, run_after_adas_move,
}
import ../testing/page {
  asked, clear_closed_month, close_month, download_lines, download_pay_run, earnings, open_backup,
  open_on_march, open_with, paste_rows, row_of, rows, transfer,
}
import ../testing/pats_cast { ada, small_book, small_network }

with test_tabs

test "each row is credited to the supervisor of its own date" {
  tab = open_with(small_book().with_network(moved(small_network(), ada, none, 10)))
  tab.click("Activity")
  expect rows(tab, ".activity") == [
    "9 Mar | Ada | Sade | ₦900,000.00 | ₦1,000.00 | ₦300.00",
    "10 Mar | Ada | the company | ₦300,000.00 | ₦200.00 | ₦90.00",
    "12 Mar | Bayo | Sani | ₦600,000.00 | ₦400.00 | ₦120.00",
    "15 Mar | Sade | Pat | ₦1,500,000.00 | ₦100.00 | ₦30.00",
  ]
}

test "a row shows how its fee was divided, and can be removed" {
  tab = open_with(small_book())
  tab.click("Activity")
  tab.click("Fee of Bayo on 12 Mar")
  expect tab.texts(css(".ladder strong")) == ["The company", "Pat", "Sani", "Bayo"]
  expect tab.texts(css(".ladder .share")) == ["₦120.00", "₦120.00", "₦0.00", "₦160.00"]
  tab.click("Remove this row")
  expect tab.texts(css(".fees strong")) == ["₦1,300.00"] and tab.count(css("dialog[open]")) == 0
}

test "a month can be cleared" {
  tab = open_with(small_book())
  tab.click("Activity")
  tab.click("Clear the month")
  expect tab.is_visible("There’s no activity for March 2027 yet. Paste it from a spreadsheet.")
}

test "a closed month is cleared only after a yes, and Undo brings its rows back" {
  tab = open_on_march(march_closed(five_sales))
  before = tab.stored(:local, "book")
  tab.click("Activity")
  tab.click("Clear the month")
  tab.click("Cancel")
  expect tab.stored(:local, "book") == before

  clear_closed_month(tab)
  expect tab.is_visible("The rows of March 2027 were cleared. Its earnings stay as they were.")
  expect tab.texts(css(".fees strong, .closed")) == ["₦22,000.00", "Closed and cleared"]
  tab.click("Undo")
  expect tab.stored(:local, "book") == before
}

test "clearing takes no money back, and a correction that's due still comes" {
  set_time_limit(2m)
  tab = open_on_march(march_closed(five_sales))
  march = download_pay_run(tab)
  move_ada_to_dayo(tab)
  tab.click("Save the change")
  clear_closed_month(tab)
  expect download_pay_run(tab) == march

  tab.click("Statement for Dayo")
  expect tab.texts(css(".statement dd")) == ["₦5,000,000.00", "50%", "₦1,200.00"]
  expect tab.has_text(css(".difference"), "₦1,200.00 is now earned")
  expect tab.is_visible("This month’s items were cleared.")
  tab.press("escape")

  tab.click("Network")
  tab.click(row_of("Ada"))
  tab.click("Cancel the transfer on 16 Mar 2027")
  expect asked(tab).is_empty() and tab.is_visible("Canceled the transfer on 16 Mar 2027.")

  tab.click("Next month")
  close_month(tab)
  expect download_pay_run(tab) == run_after_adas_move

  tab.click("Your data")
  tab.click("Download a backup")
  other = open_tab("/", browser: "laptop")
  other.click("Start your own")
  open_backup(other, tab.downloads().last()?.body else [])
  expect download_pay_run(other) == run_after_adas_move
  other.click("Previous month")
  expect download_pay_run(other) == march
}

test "the company's statement for a cleared month keeps its figures" {
  tab = open_on_march(march_closed(four_sales))
  clear_closed_month(tab)
  tab.click("Statements")
  tab.click("The company’s statement")
  expect tab.texts(css(".statement :is(dt, dd)"))
    == ["Fees", "₦22,000.00", "Paid to the network", "₦11,000.00", "Kept", "₦11,000.00"]
  expect tab.is_visible("This month’s items were cleared.")
}

test "rows that are pasted for a cleared month can only be dropped" {
  tab = open_on_march(march_closed(five_sales))
  clear_closed_month(tab)
  paste_rows(tab, "9/3/2027,Ada,1000,10\n9/5/2027,Ada,1000,10")
  expect tab.texts(css(".months label")) == ["Leave it alone, and drop its pasted rows"]
  expect tab.is_disabled("Save activity")
  tab.click("Leave it alone, and drop its pasted rows")
  tab.click("Save activity")
  expect tab.is_visible("Saved 1 row of activity.")
  for _ in 0..2 { tab.click("Previous month") }
  expect tab.texts(css(".fees strong")) == ["₦22,000.00"]
}

test "no preview or change of rates alters a cleared month, though new rates reach later ones" {
  set_time_limit(2m)
  tab = open_on_march(march_closed(five_sales))
  tab.click("Network")
  transfer(tab, "Ada", "Dayo", 16)
  tab.click("Activity")
  tab.click("Clear the month")
  expect tab.has_text(css("dialog[open]"), "as they stand now, without the preview")
  tab.click("Clear its rows")
  tab.click("Review")
  expect tab.is_visible("Nobody’s rate or earnings change this month.")
  tab.click("Discard")

  tab.click(role(:tab, "Rates"))
  tab.type("Rate for tier 1", "45")
  expect tab.is_visible("Nobody’s rate or earnings change this month.")
  tab.click("Save rates")
  expect tab.value("Rate for tier 1") == "45"
  tab.click("Network")
  expect earnings(tab) == ["₦2,200.00", "₦0.00", "₦5,600.00", "₦0.00", "₦3,200.00"]
  tab.click("Next month")
  expect earnings(tab) == ["₦0.00", "₦0.00", "₦900.00", "₦0.00", "₦450.00"]
}

test "a cleared month's downloads keep its earnings, and the page still opens on it" {
  tab = open_on_march(chidis_book("5/3/2027,Ada,100000,1000"))
  close_month(tab)
  clear_closed_month(tab)
  wait(24h * 90)
  tab.reload()
  expect download_lines(tab, "Everyone’s total (CSV)")
    .has("Ada,Kiosk agent,,100000.00,40.00,400.00")
  expect download_lines(tab, "Every statement (CSV)")[1..] == [
    "Chidi,Items cleared,,,100000.00,,40.00,,0.00",
    "Bayo,Items cleared,,,100000.00,,40.00,,0.00",
    "Ada,Items cleared,,,100000.00,,40.00,,400.00",
    "The company,Items cleared,,,,1000.00,100.00,,600.00",
  ]
}

test "the rows can be paged, sorted and searched, one after another" {
  sales = List.filled_by(30, at => "{at + 1}/3/2027,{["Ada", "Emeka"][at % 2]},1000,10")
  tab = open_with(chidis_book(sales.join("\n")))
  tab.click("Activity")
  tab.click("Next page")
  expect rows(tab, ".activity").map(row => copy row.cut(' ').0) == ["26", "27", "28", "29", "30"]

  tab.click(css(".activity th button", text: "Date"))
  tab.type(css("input[type=search]"), "ada")
  wait(1s)
  expect rows(tab, ".activity").map(row => copy row.cut(' ').0)
    == List.filled_by(15, at => "{29 - 2 * at}")
}
