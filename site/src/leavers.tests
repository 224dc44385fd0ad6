// Reads every list off the page once someone has left. Chidi is over Bayo and Dayo, Ada is under
// Bayo, and Emeka is under Dayo.
import test_tabs { BrowserTab, css, open_tab, role }
import ./testing/chidis_cast { four_sales, march_closed }
import ./testing/page {
  add_rows, asked, clear_closed_month, close_month, download_lines, download_pay_run, earnings,
  find, go_to, open_backup, open_with, outline, payments, set_last_month, transfer,
}

with test_tabs

const whole_outline: List<Text> = ["Chidi", "-Bayo", "--Ada", "-Dayo", "--Emeka"]
const everyone: List<Text> = ["Chidi", "Bayo", "Ada", "Dayo", "Emeka"]
const all_but_emeka: List<Text> = ["Chidi", "Bayo", "Ada", "Dayo"]

fn after_emeka_left() -> BrowserTab {
  tab = open_with(march_closed(four_sales))
  set_last_month(tab, "Emeka", "2027-03")
  tab
}

// Returns the names between the header and the company's row.
fn names_in(file: [Text]) -> List<Text> { file[1..file.size - 1].map(row => copy row.cut(',').0) }

// The table and the download have to agree.
fn totals_names(tab: BrowserTab) -> List<Text> {
  names = names_in(download_lines(tab, "Everyone’s total (CSV)"))
  expect tab.texts(css(".payee .name")).sorted() == names.sorted()
  names
}

fn pay_run_names(tab: BrowserTab) -> List<Text> {
  names = names_in(download_pay_run(tab))
  expect tab.texts(css(".payments .row-link")).sorted() == names.sorted()
  names
}

fn first_tier(tab: BrowserTab) -> (Text, Int) {
  tab.click(role(:tab, "Rates"))
  step = ".staircase li:first-child"
  (tab.texts(css("{step} .step small")).join(""), tab.count(css("{step} .face")))
}

fn three_downloads(tab: BrowserTab) -> List<List<Text>> {
  ["Everyone’s total (CSV)", "Every statement (CSV)", "Pay run (CSV)"].map(
    file => download_lines(tab, file)
  )
}

// Dayo has no figures of his own in the pay run, and is listed all the same.
test "a last month asks nothing, and leaves that month as it was" {
  set_time_limit(2m)
  tab = open_with(march_closed(four_sales))
  go_to(tab, "2027-03-31")
  before = three_downloads(tab)
  for name in ["Dayo", "Emeka"] {
    set_last_month(tab, name, "2027-03")
    expect asked(tab).is_empty() and outline(tab) == whole_outline
    expect three_downloads(tab) == before
  }

  tab.click("Statement for Emeka")
  expect tab.texts(css(".due dd")) == ["₦3,200.00"]
  expect tab.has_text(css(".payslip .payment"), "₦3,200.00")
  expect tab.has_text(css(".statement"), "Last month: March 2027")
}

test "the next month's lists leave a leaver out" {
  set_time_limit(2m)
  tab = open_with(march_closed(four_sales))
  expect first_tier(tab) == ("5 people", 5)
  set_last_month(tab, "Emeka", "2027-03")
  expect outline(tab) == ["Chidi", "-Bayo", "--Ada", "-Dayo"]
  expect totals_names(tab) == all_but_emeka and pay_run_names(tab) == all_but_emeka
  expect download_lines(tab, "Everyone’s total (CSV)").last() == "The company,,,,,1200.00"
  expect first_tier(tab) == ("4 people", 4)

  tab.type("Rate for tier 1", "45")
  expect first_tier(tab) == ("4 people", 4)
  expect tab.texts(css(".effects .name")) == ["Ada", "Chidi", "Bayo", "Dayo", "The company"]
}

test "a recorded pay run leaves a leaver out, after a reload and from a backup" {
  set_time_limit(2m)
  tab = after_emeka_left()
  expect close_month(tab).contains("It pays 1 person a total of ₦800.00.")
  tab.reload()
  tab.click("Your data")
  tab.click("Download a backup")
  tab.click("Close")
  other = open_tab("/", browser: "other")
  open_backup(other, tab.downloads()[0].text())

  for page in [tab, other] {
    expect download_pay_run(page) == [
      "Name,Earned,Corrections,Debt brought forward,Payment,Debt carried forward",
      "Chidi,0.00,0.00,0.00,0.00,0.00",
      "Bayo,0.00,0.00,0.00,0.00,0.00",
      "Ada,800.00,0.00,0.00,800.00,0.00",
      "Dayo,0.00,0.00,0.00,0.00,0.00",
      "The company,1200.00,0.00,,,",
    ]
    page.click("Download the pay run")
    files = page.downloads().reversed()
    expect files[0].text() == files[1].text()
    expect files[..2].all(file => file.name == "pay-run-2027-04.csv")
  }
}

test "a leaver can be found, keeps their name, and can be brought back" {
  set_time_limit(2m)
  tab = after_emeka_left()
  tab.reload()
  find(tab, "Emeka")
  expect tab.has_text(css(".person"), "Last month: March 2027") and outline(tab).size == 4
  tab.click("Edit")
  tab.click("Remove")
  expect tab.is_visible("Emeka can’t be removed while they have activity.")
  tab.click("Cancel")
  tab.click("Add a person")
  tab.type("Name", "emeka")
  tab.click("Save")
  expect tab.has_text(css("dialog .alert"), "Two people would be called emeka.")
  tab.click("Cancel")

  set_last_month(tab, "Emeka", "")
  expect outline(tab) == whole_outline and earnings(tab)[4] == "₦0.00"
  tab.click("Undo")
  expect outline(tab) == whole_outline[..4]
}

test "someone who is added as a leaver is listed only up to their last month" {
  set_time_limit(2m)
  tab = open_with(march_closed(four_sales))
  tab.click("Add a person")
  tab.type("Name", "Femi")
  tab.type("Last month", "2027-03")
  tab.click("Save")
  expect tab.texts(css(".person :is(h2, .last-month)")) == ["Femi", "Last month: March 2027"]
  expect outline(tab) == whole_outline and pay_run_names(tab) == everyone

  go_to(tab, "2027-03-15")
  expect outline(tab) == whole_outline + ["Femi"]
  expect download_pay_run(tab)[6..]
    == ["Femi,0.00,0.00,0.00,0.00,0.00", "The company,11000.00,0.00,,,"]
}

test "a last month of December ends with the year" {
  tab = open_with(march_closed(four_sales))
  set_last_month(tab, "Emeka", "2027-12")
  go_to(tab, "2027-12-31")
  expect outline(tab) == whole_outline
  go_to(tab, "2028-01-01")
  expect outline(tab) == whole_outline[..4]
}

test "a leaver with a late row is listed, even if it has no amount, and once it's cleared" {
  set_time_limit(2m)
  tab = after_emeka_left()
  add_rows(tab, "2/4/2027,Emeka,{each(0, 500_000)},1000")
  if each(false, true) {
    close_month(tab)
    clear_closed_month(tab)
  }

  expect totals_names(tab) == everyone and pay_run_names(tab) == everyone
  expect payments(tab).has("Emeka | ₦400.00 | ₦0.00 | ₦0.00 | ₦400.00 | ₦0.00")
  expect first_tier(tab) == ("5 people", 5)
  tab.click(role(:tab, "Network"))
  expect outline(tab) == whole_outline
}

test "a leaver who is owed a correction is in that pay run, and in no other list" {
  set_time_limit(2m)
  tab = after_emeka_left()
  add_rows(tab, "31/3/2027,Emeka,100000,1000")
  tab.click("Save the change")
  go_to(tab, "2027-04-15")
  expect outline(tab) == whole_outline[..4] and totals_names(tab) == all_but_emeka
  expect download_pay_run(tab).has("Emeka,0.00,400.00,0.00,400.00,0.00")
  expect pay_run_names(tab) == everyone

  close_month(tab)
  tab.click("Next month")
  expect pay_run_names(tab) == all_but_emeka
}

test "a leaver's debt stays in every pay run" {
  set_time_limit(2m)
  tab = after_emeka_left()
  go_to(tab, "2027-03-15")
  tab.click("Activity")
  tab.click("Fee of Emeka on 10 Mar")
  tab.click("Remove this row")
  tab.click("Save the change")
  tab.click("Next month")
  expect download_pay_run(tab).has("Emeka,0.00,-3200.00,0.00,0.00,3200.00")

  close_month(tab)
  tab.click("Next month")
  expect download_pay_run(tab).has("Emeka,0.00,0.00,3200.00,0.00,3200.00")
  expect pay_run_names(tab) == everyone and totals_names(tab) == all_but_emeka
}

test "the outline keeps a leaver on the days when someone in it is under them" {
  set_time_limit(2m)
  tab = open_with(march_closed(four_sales))
  transfer(tab, "Emeka", "Bayo", 10)
  tab.click("Confirm transfer")
  set_last_month(tab, "Dayo", "2027-03")
  expect outline(tab) == ["Chidi", "-Bayo", "--Ada", "--Emeka"]
  go_to(tab, "2027-04-09")
  expect outline(tab) == whole_outline
  expect totals_names(tab) == ["Chidi", "Bayo", "Ada", "Emeka"]

  set_last_month(tab, "Emeka", "2027-03")
  expect outline(tab) == ["Chidi", "-Bayo", "--Ada"]
}

// Ada's April row gives Bayo volume, but no earnings.
test "a leaver with branch volume is listed until a transfer that takes it away is confirmed" {
  set_time_limit(2m)
  tab = open_with(march_closed(four_sales))
  set_last_month(tab, "Bayo", "2027-03")
  expect totals_names(tab) == everyone and pay_run_names(tab) == ["Chidi", "Ada", "Dayo", "Emeka"]

  tab.click(role(:tab, "Network"))
  transfer(tab, "Ada", "Dayo", 1)
  expect outline(tab) == ["Chidi", "-Bayo", "-Dayo", "--Ada", "--Emeka"]
  previewed = (download_lines(tab, "Everyone’s total (CSV)"), first_tier(tab))
  tab.click("Statements")
  expect tab.is_visible("Statement for Bayo")

  tab.click("Review")
  tab.click("Confirm transfer")
  expect outline(tab) == ["Chidi", "-Dayo", "--Ada", "--Emeka"]
  expect totals_names(tab) == ["Chidi", "Ada", "Dayo", "Emeka"]
  expect (download_lines(tab, "Everyone’s total (CSV)"), first_tier(tab)) == previewed
}

test "a month that everyone has left says so, and they can still be found" {
  set_time_limit(2m)
  tab = open_with(march_closed(four_sales))
  for name in everyone { set_last_month(tab, name, "2027-04") }
  close_month(tab)
  tab.click("Next month")
  expect download_pay_run(tab)[1..] == ["The company,0.00,0.00,,,"]
  for table in [".payees", ".payments"] {
    expect tab.has_text(css(table), "Everyone left before this month.")
  }

  find(tab, "Ada")
  expect tab.has_text(css(".outline"), "Everyone left before this month.")
  expect outline(tab).is_empty() and tab.texts(css(".person h2")) == ["Ada"]
}

fn new_supervisors(tab: BrowserTab, name: Str) -> List<Text> {
  find(tab, name)
  tab.click("New supervisor")
  offered = tab.texts(css("[role=option]"))
  tab.press("escape")
  offered
}

test "a leaver is offered as a new supervisor until the end of their last month" {
  set_time_limit(2m)
  tab = open_with(march_closed(four_sales))
  transfer(tab, "Emeka", "Bayo", 1)
  tab.click("Confirm transfer")
  set_last_month(tab, "Dayo", "2027-03")
  expect outline(tab) == ["Chidi", "-Bayo", "--Ada", "--Emeka"]
  expect new_supervisors(tab, "Ada") == ["Chidi", "The company"]
  go_to(tab, "2027-03-31")
  expect new_supervisors(tab, "Ada") == ["Chidi", "Dayo", "The company"]
}

test "a leaver who still has a team is offered for a correction, but for nobody new" {
  set_time_limit(2m)
  tab = open_with(march_closed(four_sales))
  set_last_month(tab, "Bayo", "2027-03")
  expect new_supervisors(tab, "Emeka") == ["Chidi", "The company"]
  tab.click("Edit")
  expect tab.texts(css("[aria-label='First supervisor'] option"))
    == ["The company", "Chidi", "Bayo", "Dayo"]
  tab.click("Cancel")

  find(tab, each("Ada", "Bayo"))
  tab.click("Add a person")
  expect tab.texts(css("[aria-label='First supervisor'] option"))
    == ["The company", "Chidi", "Dayo"]
  tab.type("Name", "Femi")
  tab.click("Save")
  expect outline(tab) == whole_outline + ["-Femi"]
}

test "editing someone keeps a first supervisor who has left" {
  tab = open_with(march_closed(four_sales))
  set_last_month(tab, "Dayo", "2027-03")
  set_last_month(tab, "Emeka", "2027-12")
  expect asked(tab).is_empty() and tab.texts(css(".history strong")) == ["Dayo"]
}

test "the welcome neither takes a leaver as its example nor suggests a transfer with one" {
  set_time_limit(2m)
  tab = open_with(march_closed(four_sales))
  set_last_month(tab, "Ada", "2027-03")
  tab.click("Close Ada")
  expect tab.has_text(css(".welcome"), "If Emeka takes")
  tab.click("Previous month")
  expect tab.has_text(css(".welcome"), "If Ada takes")

  sample = open_tab("/", browser: "other")
  set_last_month(sample, each("Emeka Obi", "Ngozi Eze"), "2026-12")
  sample.reload()
  expect sample.is_visible("Try moving Emeka Obi to Ngozi Eze")
  sample.click("Next month")
  expect not sample.is_visible("Try moving Emeka Obi to Ngozi Eze")
}

test "nothing panics, whatever is clicked once people have left" {
  set_time_limit(5m)
  tab = after_emeka_left()
  for name in ["Bayo", "Dayo"] { set_last_month(tab, name, "2027-03") }
  tab.click(role(:tab, each("Network", "Statements")))
  tab.run_random_steps(40)
}
