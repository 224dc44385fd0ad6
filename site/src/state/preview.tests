// slow/plant_saved_figures.py checks that these tests notice any view that draws the wrong figures.
import test_tabs { BrowserTab, css, role }
import time { Date }
import ../rules/closing
import ../rules/payout { Entry }
import ../rules/plan
import ../testing/builders { march }
import ../testing/page { download, open_with, row_of, rows, styles, transfer }
import ../testing/pats_cast { ada, small_book }

with test_tabs

// From 9 March, Ada is with Sani and Sade is on her own. Pat falls to 55% and Sani rises to it, so
// the company keeps 45% of every fee.
fn preview_two_moves(tab: BrowserTab) {
  tab.click(role(:tab, "Network"))
  transfer(tab, "Ada", "Sani", 9)
  tab.click(row_of("Sade"))
  tab.type("New supervisor", "The company")
  tab.press("enter")
}

data Reading { place: Text, figures: List<Text> }

fn texts_of(tab: BrowserTab, selectors: [Str]) -> List<Reading> {
  selectors.map(it => Reading { place: it, figures: tab.texts(css(it)) })
}

fn read_network(tab: BrowserTab) -> List<Reading> {
  tab.click(role(:tab, "Network"))
  tab.click(row_of("Sani"))
  var found = texts_of(tab, [
    ".summary dd", ".outline .name", ".outline .rate-badge", ".outline .earned", ".outline .volume",
    ".outline .transfer", ".has-transfer", ".person dd", ".next-tier", ".ladder li",
  ])
  found.push(Reading { place: "bars", figures: styles(tab, [".chart li:nth-child(9) .branch"]) })

  tab.click(row_of("Ada"))
  tab.click("New supervisor")
  found += texts_of(tab, [".ladder li", "[role=option]"])
  tab.press("escape")
  found
}

fn read_activity(tab: BrowserTab) -> List<Reading> {
  tab.click(role(:tab, "Activity"))
  table = texts_of(tab, [".activity td"])
  tab.click("Fee of Ada on 9 Mar")
  ladder = texts_of(tab, [".ladder li"])
  tab.click("Close")
  table + ladder
}

fn read_statements(tab: BrowserTab) -> List<Reading> {
  tab.click(role(:tab, "Statements"))
  var found = texts_of(tab, [
    ".payees td:nth-child(4)",
    ".payees .rate-badge",
    ".payees td strong",
    ".pay-run hgroup",
    ".payments td",
  ])
  for button in ["Statement for Sade", "The company’s statement"] {
    tab.click(button)
    found += texts_of(tab, [".statement :is(hgroup, dd, .payslip)", ".items td"])
    tab.click("Close")
  }

  for file in ["Everyone’s total (CSV)", "Every statement (CSV)", "Pay run (CSV)"] {
    found.push(Reading { place: file, figures: [download(tab, file)] })
  }

  found
}

fn read_tiers(tab: BrowserTab) -> List<Reading> { texts_of(tab, [".staircase li"]) }

fn read_every_screen(tab: BrowserTab) -> List<Reading> {
  found = read_network(tab) + read_activity(tab) + read_statements(tab)
  tab.click(role(:tab, "Rates"))
  found + read_tiers(tab)
}

test "every figure in a preview is the one that's shown once it's confirmed" {
  set_time_limit(2m)
  tab = open_with(small_book())
  saved = read_every_screen(tab)
  preview_two_moves(tab)
  previewed = read_every_screen(tab)
  tab.click("Review")
  tab.click("Confirm transfers")
  tab.reload()
  tab.type("Day of the month", "9")

  for at, confirmed in read_every_screen(tab) {
    expect previewed[at] == confirmed

    // Otherwise, a view that drew the saved figures here would pass.
    expect saved[at] != confirmed
  }
}

test "a preview's changes are counted from the saved figures" {
  tab = open_with(small_book())
  preview_two_moves(tab)
  expect tab.texts(css(".effects .name")) == ["Sani", "Pat", "The company"]
  expect tab.texts(css(".effects .gain")) == ["+₦60.00", "−₦315.00", "+₦255.00"]
  expect tab.texts(css(".outline .gain")) == ["−₦315.00", "+₦60.00"]

  tab.click(role(:tab, "Statements"))
  expect rows(tab, ".payees").any(
    row => row.ends_with(
      "Pat | Regional partner | — | ₦1,800,000.00 | 70% → 55% | ₦0.00 | −₦315.00"
    )
  )

  tab.click(css(".payees th button", text: "Rate"))
  expect tab.texts(css(".payees .rate-badge")) == ["40%", "55%", "55%", "55%", "55%"]

  tab.click("Statement for Pat")
  expect tab.has_text(css(".statement .alert"), "the total is ₦315.00, so the change is −₦315.00")
  tab.click("Close")
  tab.click("The company’s statement")
  expect tab.has_text(css(".statement .alert"), "the total is ₦510.00, so the change is +₦255.00")
}

test "a closed month's statement compares the pay run with the preview" {
  tab = open_with(closing.close(small_book(), march(1).year_month()))
  preview_two_moves(tab)
  tab.click(role(:tab, "Statements"))
  tab.click("Statement for Pat")
  expect tab.has_text(css(".difference"), "recorded ₦315.00 as earned, and ₦0.00 is now earned")
}

test "rates that are tried during a preview pay what they showed, once both are saved" {
  tab = open_with(small_book())
  preview_two_moves(tab)
  tab.click(role(:tab, "Rates"))

  // Pat and Sani reach 70%, and Sani takes the whole gap on the ₦1,600 of his team's fees.
  tab.type("Volume for tier 3", "1,800,000")
  expect tab.texts(css(".effects .name")) == ["Sani", "Pat", "The company"]
  expect tab.texts(css(".effects .gain")) == ["+₦240.00", "₦0.00", "−₦240.00"]
  tried = read_tiers(tab)

  tab.click("Save rates")
  tab.click("Review")
  tab.click("Confirm transfers")
  tab.click(role(:tab, "Rates"))
  expect read_tiers(tab) == tried
  expect tab.texts(css(".summary dd")) == ["₦820.00", "₦355.00", "₦0.00", "₦525.00"]
}

test "a preview that's moved into another month pays that month's rows, by its tiers" {
  date = Date { year: 2027, month: 4, day: 20 }
  sale = Entry { date, agent: ada, amount: 500_000_000, fee: 100_000 }
  tab = open_with(small_book().with_entries([sale]).with_plan(date.year_month(), plan.standard))
  tab.click("Previous month")
  transfer(tab, "Ada", "Sani", 9)
  tab.click("Next month")

  // ₦5m earns 50% in April, where March's tiers would give 70%.
  expect tab.texts(css(".effects .why")) == ["50% → 40%", "40% → 50%", "keeps ₦500.00"]
  tab.click("Confirm transfer")
  expect tab.texts(css(".summary dd")) == ["₦500.00", "₦0.00", "₦0.00", "₦500.00"]
  tab.click("Previous month")
  expect tab.texts(css(".summary dd")) == ["₦820.00", "₦55.00", "₦315.00", "₦510.00"]
}
