import test_tabs { css }
import ../testing/page { open_with, styles }
import ../testing/pats_cast { small_book }

with test_tabs

test "the month's fees are shown by who gets them" {
  tab = open_with(small_book())
  expect tab.texts(css(".fees")) == ["₦1,700.00 in fees"]
  expect tab.texts(css(".summary dt"))
    == ["Kiosk agents", "Supervisors", "Regional partners", "The company"]
  expect tab.texts(css(".summary dd")) == ["₦820.00", "₦55.00", "₦315.00", "₦510.00"]
  expect styles(tab, [".slices [data-role=agent]", ".slices [data-role=company]"])
    == ["width: 48.24%;", "width: 30%;"]
}

test "another month has its own figures" {
  tab = open_with(small_book())
  tab.click("Next month")
  expect tab.texts(css(".summary h2")) == ["April 2027"]
  expect tab.texts(css(".summary dd")) == ["₦0.00", "₦0.00", "₦0.00", "₦0.00"]
  tab.click("Previous month")
  expect tab.texts(css(".fees")) == ["₦1,700.00 in fees"]
}
