// Follows the example in README.md. If one of them changes, change the other.
import test_tabs { css, open_tab }
import ./testing/page { earnings, go_to, row_of }

with test_tabs

const people = """
  Chidi
    Bayo
      Ada
    Dayo
      Emeka
  """

const sales = """
  5/3/2027,Ada,3000000,10000
  10/3/2027,Emeka,4000000,8000
  20/3/2027,Ada,1000000,4000
  """

test "the README's example runs as shown" {
  set_time_limit(2m)
  tab = open_tab("/")
  tab.click("Start your own")
  tab.click("Paste an outline")
  tab.paste("People", people)
  tab.click("Add them")

  tab.click("Paste activity")
  tab.paste("Rows", sales)
  tab.click("Save activity")
  expect tab.texts(css(".summary :is(h2, .fees)")) == ["March 2027", "₦22,000.00 in fees"]
  expect tab.texts(css(".summary dd")).last() == "₦11,000.00"
  expect tab.texts(css(".outline .name")) == ["Chidi", "Bayo", "Ada", "Dayo", "Emeka"]
  expect tab.texts(css("[data-person] .volume")) == ["₦8m", "₦4m", "₦4m", "₦4m", "₦4m"]
  expect tab.texts(css("[data-person] .rate")) == ["50%", "40%", "40%", "40%", "40%"]
  expect earnings(tab) == ["₦2,200.00", "₦0.00", "₦5,600.00", "₦0.00", "₦3,200.00"]

  go_to(tab, "2027-03-16")
  tab.drag(row_of("Ada"), row_of("Dayo"))
  expect tab.texts(css(".effects :is(.name, .gain)"))
    == ["Dayo", "+₦1,200.00", "Chidi", "−₦1,200.00", "The company", "₦0.00"]
  expect tab.texts(css(".effects li:first-child :is(.why, .volumes)"))
    == ["40% → 50%", "Branch volume ₦4m → ₦5m"]
  tab.click("Confirm transfer")

  tab.click("Statements")
  tab.click("Close March 2027")
  expect tab.has_text(css("dialog[open]"), "It pays 4 people a total of ₦11,000.00.")
  tab.click("Close the month")
  tab.click("Download the pay run")
  expect tab.downloads()[0].text().lines() == [
    "Name,Earned,Corrections,Debt brought forward,Payment,Debt carried forward",
    "Chidi,1000.00,0.00,0.00,1000.00,0.00",
    "Bayo,0.00,0.00,0.00,0.00,0.00",
    "Ada,5600.00,0.00,0.00,5600.00,0.00",
    "Dayo,1200.00,0.00,0.00,1200.00,0.00",
    "Emeka,3200.00,0.00,0.00,3200.00,0.00",
    "The company,11000.00,0.00,,,",
  ]
}
