import test_tabs { css }
import ../testing/chidis_cast { four_sales, march_closed }
import ../testing/page { open_with, paste_outline }
import ../testing/pats_cast { small_book }

with test_tabs

test "a change of rates is previewed, and then saved" {
  tab = open_with(small_book())
  tab.click("Rates")
  expect tab.texts(css(".step"))
    == ["40% from ₦0 2 people", "55% from ₦1m 2 people", "70% from ₦3m 1 person"]
  expect tab.is_disabled("Save rates")

  // Sade reaches the top tier, which leaves Pat no gap on her branch.
  tab.type("Volume for tier 3", "2,700,000")
  expect tab.texts(css(".step small")) == ["2 people", "1 person", "2 people"]
  expect tab.texts(css(".effects .name")) == ["Sade", "Pat", "The company"]
  expect tab.texts(css(".effects .gain")) == ["+₦195.00", "−₦195.00", "₦0.00"]
  expect tab.texts(css(".summary dd")) == ["₦820.00", "₦55.00", "₦315.00", "₦510.00"]

  tab.click("Save rates")
  expect tab.texts(css(".summary dd")) == ["₦820.00", "₦250.00", "₦120.00", "₦510.00"]
}

test "next month's rates leave this month alone" {
  tab = open_with(small_book())
  tab.click("Rates")
  tab.click("Next month")
  tab.click("Remove tier 2")
  expect tab.value("Rate for tier 2") == "70"
  tab.click("Save rates")
  tab.click("Previous month")
  expect tab.value("Rate for tier 2") == "55"
  expect tab.has_text(css(".tiers"), "from March 2027 until the rates for April 2027")
}

test "a half-filled form can't be saved, outlasts another screen, and can be reset" {
  tab = open_with(small_book())
  tab.click("Rates")
  tab.click("Add a tier")
  tab.type("Volume for tier 4", "9000000")
  tab.click("Activity")
  tab.click("Rates")
  expect tab.is_visible("Tier 4 needs a rate from 0 to 100.") and tab.is_disabled("Save rates")
  tab.click("Reset")
  expect tab.count(css(".tier input")) == 6
}

test "a tier counts all of its people, and shows the first 24" {
  tab = open_with(march_closed(four_sales))
  paste_outline(tab, "Dayo\n" + List.filled_by(30, at => "  Kiosk {at + 1}\n").join(""))
  tab.click("Add them")
  tab.click("Rates")
  expect tab.texts(css(".staircase li:first-child .step small")) == ["35 people"]
  expect tab.count(css(".staircase li:first-child .face")) == 24
}
