import test_tabs { css }
import ../testing/chidis_cast { book_with_long_names, four_sales, ikeja, march_closed, yaba }
import ../testing/page {
  download_lines, download_pay_run, find, open_on_march, open_with, row_of, rows, transfer,
}
import ../testing/pats_cast { book_with_transfer, small_book }
import ../text/cells

with test_tabs

test "everyone is listed, with the highest earner first" {
  tab = open_with(small_book())
  tab.click("Statements")
  expect tab.texts(css(".payee .name")) == ["Ada", "Pat", "Bayo", "Sade", "Sani"]
  expect tab.texts(css(".payees td strong")) == ["₦660.00", "₦315.00", "₦160.00", "₦55.00", "₦0.00"]
  expect tab.texts(css(".payees .rate-badge")) == ["55%", "70%", "40%", "55%", "40%"]
  expect tab.has_text(css(".payees"), "₦2,700,000.00")
}

test "a partner's statement shows the gap on each agent's fees" {
  tab = open_with(small_book())
  tab.click("Statements")
  tab.click("Statement for Pat")
  expect tab.texts(css(".statement dd")) == ["₦3,300,000.00", "70%", "₦315.00"]
  expect rows(tab, ".items") == [
    "Ada | 9–10 Mar | ₦1,200,000.00 | ₦1,200.00 | 70% − 55% = 15% | ₦180.00",
    "Bayo | 12 Mar | ₦600,000.00 | ₦400.00 | 70% − 40% = 30% | ₦120.00",
    "Sade | 15 Mar | ₦1,500,000.00 | ₦100.00 | 70% − 55% = 15% | ₦15.00",
  ]
}

test "the company has a statement too" {
  tab = open_with(small_book())
  tab.click("Statements")
  tab.click("The company’s statement")
  expect tab.texts(css(".statement dd")) == ["₦1,700.00", "₦1,190.00", "₦510.00"]
  expect rows(tab, ".items")[0]
    == "Ada | 9–10 Mar | ₦1,200,000.00 | ₦1,200.00 | 100% − 70% = 30% | ₦360.00"
}

test "a statement names each supervisor of the month, and says if there was no activity" {
  tab = open_with(book_with_transfer())
  tab.click(row_of("Bayo"))
  tab.click("Statement")
  expect tab.is_visible("Kiosk agent. Reports to Sani (1–11 Mar) and Sade (12–31 Mar).")
  expect rows(tab, ".items") == ["Own activity | 12 Mar | ₦600,000.00 | ₦400.00 | 40% | ₦160.00"]

  tab.click("Close")
  tab.click(row_of("Sani"))
  tab.click("Statement")
  expect tab.is_visible("No activity was credited this month.")
}

test "statements follow a preview, and say that it isn't saved" {
  tab = open_with(small_book())
  transfer(tab, "Ada", "Sani", 9)
  tab.click("Statements")
  expect tab.texts(css(".payees .gain")) == ["₦0.00", "−₦60.00", "₦0.00", "+₦60.00", "₦0.00"]

  tab.click("Statement for Sani")
  expect tab.texts(css(".statement dd")) == ["₦1,800,000.00", "55%", "₦60.00"]
  expect tab.has_text(css(".statement .alert"), "the total is ₦0.00, so the change is +₦60.00")

  tab.click("Close")
  tab.click("Discard")
  expect tab.count(css(".payees .gain")) == 0
}

test "the totals and the statements can be downloaded, and a preview's are named as such" {
  tab = open_with(small_book())
  totals = download_lines(tab, "Everyone’s total (CSV)")
  tab.click("Network")
  transfer(tab, "Ada", "Sani", 9)
  items = download_lines(tab, "Every statement (CSV)")[1..]

  expect tab.downloads().map(file => file.name)
    == ["totals-2027-03.csv", "statements-2027-03-preview.csv"]
  expect totals[1..] == [
    "Pat,Regional partner,,3300000.00,70.00,315.00",
    "Sade,Supervisor,,2700000.00,55.00,55.00",
    "Sani,Supervisor,,600000.00,40.00,0.00",
    "Ada,Kiosk agent,,1200000.00,55.00,660.00",
    "Bayo,Kiosk agent,,600000.00,40.00,160.00",
    "The company,,,,,510.00",
  ]

  expect items.has("Sani,Bayo,2027-03-12,2027-03-12,600000.00,400.00,55.00,40.00,60.00")
  expect items.sum(item => cells.kobo(item.cut_last(',').1 else "") else panic("it ends in a sum"))
    == 170_000
}

test "a printed statement has nobody else's pay on it" {
  tab = open_with(small_book())
  tab.click("Statements")
  tab.click("Statement for Bayo")
  expect tab.is_visible("₦1,700.00") and tab.is_visible("₦660.00")
  tab.set_printing(true)
  expect not tab.is_visible("₦1,700.00") and not tab.is_visible("₦660.00")
  expect tab.texts(css(".due dd")) == ["₦160.00"]
}

test "a statement shows two long names and a volume of over ₦1bn whole" {
  (width, height) = each((1366, 850), (390, 800))
  tab = open_with(book_with_long_names())
  tab.resize(width, height)
  tab.click("Statements")
  tab.click("Statement for Chidi")
  expect rows(tab, ".items") == [
    "{yaba} | 1 Mar | ₦100,000.00 | ₦1,000.00 | 72.5% − 40% = 32.5% | ₦325.00",
    "{ikeja} | 1 Mar | ₦1,234,567,890.12 | ₦6,172,839.45 | 72.5%, with 72.5% already paid | ₦0.00",
  ]
  expect not tab.overflows_horizontally(css(".statement, .items, .items td"))
}

test "a pay run's file quotes only the names that need it, and none of its sums" {
  set_time_limit(2m)
  tab = open_on_march(march_closed(four_sales))
  tab.click("Activity")
  tab.click("Fee of Ada on 20 Mar")
  tab.click("Remove this row")
  tab.click("Save the change")
  tab.click("Next month")
  for (name, to) in [("Ada", "Obi, Ada"), ("Chidi", "=Chidi")] {
    find(tab, name)
    tab.click("Edit")
    tab.type("Name", to)
    tab.click("Save")
  }

  lines: List<Text> = [
    "Name,Earned,Corrections,Debt brought forward,Payment,Debt carried forward",
    `"'=Chidi",0.00,-400.00,0.00,0.00,400.00`,
    "Bayo,0.00,0.00,0.00,0.00,0.00",
    `"Obi, Ada",800.00,-1600.00,0.00,0.00,800.00`,
    "Dayo,0.00,0.00,0.00,0.00,0.00",
    "Emeka,0.00,0.00,0.00,0.00,0.00",
    "The company,1200.00,-2000.00,,,",
  ]
  expect download_pay_run(tab) == lines
  expect tab.downloads()[0].body == "\u{feff}{lines.join("\r\n")}\r\n".bytes

  totals = download_lines(tab, "Everyone’s total (CSV)")
  expect totals.has(`"'=Chidi","Regional partner","","1000000.00","40.00","0.00"`)
  expect totals.has(`"Obi, Ada",Kiosk agent,,1000000.00,40.00,800.00`)
}
