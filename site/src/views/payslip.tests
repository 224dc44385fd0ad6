import test_tabs { BrowserTab, css }
import ../testing/chidis_cast { five_sales, march_closed, move_ada_to_dayo }
import ../testing/page { add_rows, open_on_march }

with test_tabs

fn open_statement(tab: BrowserTab, button: Str) {
  tab.click("Statements")
  tab.click(button)
  tab.set_printing(each(false, true))
}

fn payslip(tab: BrowserTab) -> List<Text> { tab.texts(css(".payslip :is(h3, li, p)")) }

test "a closed month's statement gives what was paid and what's now earned" {
  tab = open_on_march(march_closed(five_sales))
  move_ada_to_dayo(tab)
  tab.click("Save the change")
  open_statement(tab, "Statement for Chidi")
  expect tab.texts(css(".statement .closed")) == ["Closed"]
  expect tab.texts(css(".due dd")) == ["₦1,000.00"]
  expect tab.texts(css(".items td strong")) == ["₦1,000.00", "₦0.00", "₦0.00"]
  expect payslip(tab) == [
    "Pay run",
    "Earned ₦2,200.00",
    "Corrections ₦0.00",
    "Debt brought forward ₦0.00",
    "Payment ₦2,200.00",
    "Debt carried forward ₦0.00",
    "The pay run recorded ₦2,200.00 as earned, and ₦1,000.00 is now earned. The difference of −₦1,200.00 goes through later pay runs.",
  ]
}

test "it says nothing of a difference to someone who has none" {
  tab = open_on_march(march_closed(five_sales))
  move_ada_to_dayo(tab)
  tab.click("Save the change")
  open_statement(tab, "Pay of Ada")
  expect payslip(tab).has("Payment ₦5,600.00") and tab.count(css(".difference")) == 0
}

// February gets a row that pays Ada, and March one that lifts Emeka and Dayo to 50%.
fn with_late_rows() -> BrowserTab {
  tab = open_on_march(march_closed(five_sales))
  add_rows(tab, "28/2/2027,Ada,100000,500\n31/3/2027,Emeka,1000000,0.03")
  tab.click("Save the change")
  tab
}

test "the company's statement lists its corrections by month, and has no payment or debt" {
  tab = with_late_rows()
  tab.click("Next month")
  open_statement(tab, "The company’s statement")
  expect payslip(tab) == [
    "Draft pay run",
    "Earned ₦1,800.00",
    "Corrections +₦300.02",
    "For February 2027 +₦300.00",
    "For March 2027 +₦0.02",
  ]
}

test "a person's statement lists only their own corrections" {
  tab = with_late_rows()
  tab.click("Next month")
  open_statement(tab, "Statement for Chidi")
  expect payslip(tab)[1..] == [
    "Earned ₦0.00", "Corrections −₦800.00", "For March 2027 −₦800.00", "Debt brought forward ₦0.00",
    "Payment ₦0.00", "Debt carried forward ₦800.00",
  ]
}

test "a month before the first recorded nothing" {
  tab = with_late_rows()
  tab.click("Previous month")
  open_statement(tab, "Statement for Ada")
  expect tab.has_text(css(".difference"), "recorded ₦0.00 as earned, and ₦200.00 is now earned")
}

test "a later month's statement says which has to close first" {
  tab = open_on_march(march_closed(five_sales))
  for _ in 0..2 { tab.click("Next month") }
  open_statement(tab, "Statement for Ada")
  expect payslip(tab) == ["Pay run", "April 2027 has to close first."]
}
