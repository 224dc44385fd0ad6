import test_tabs { css }
import ../helpers { open_with, rows, small_book }
import ../rules/helpers as people { ada, moved, small_network }

with test_tabs

test "each row is credited to the supervisor of its own date" {
  tab = open_with(small_book().with_network(moved(small_network(), ada, none, 10)))
  tab.click("Activity")
  expect rows(tab, ".activity") == [
    "9 Mar | Ada | Sade | ₦900,000.00 | ₦1,000.00 | ₦300.00",
    "10 Mar | Ada | the company | ₦300,000.00 | ₦200.00 | ₦90.00",
    "12 Mar | Bayo | Sani | ₦600,000.00 | ₦400.00 | ₦120.00",
    "15 Mar | Sade | Pat | ₦1,500,000.00 | ₦100.00 | ₦30.00",
  ]
}

test "a row shows how its fee was divided, and can be removed" {
  tab = open_with(small_book())
  tab.click("Activity")
  tab.click("Fee of Bayo on 12 Mar")
  expect tab.texts(css(".ladder strong")) == ["The company", "Pat", "Sani", "Bayo"]
  expect tab.texts(css(".ladder .share")) == ["₦120.00", "₦120.00", "₦0.00", "₦160.00"]
  tab.click("Remove this row")
  expect tab.texts(css(".fees strong")) == ["₦1,300.00"] and tab.count(css("dialog[open]")) == 0
}

test "a month can be cleared" {
  tab = open_with(small_book())
  tab.click("Activity")
  tab.click("Clear the month")
  expect tab.is_visible("There’s no activity for March 2027 yet. Paste it from a spreadsheet.")
}
