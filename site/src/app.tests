import json
import test_tabs { css, open_tab, role, wait }
import ./rules/book { Book }
import ./rules/closing
import ./testing/builders { march, renamed }
import ./testing/chidis_cast { chidis_book, ikeja }
import ./testing/page {
  clear_closed_month, close_month, download_lines, download_pay_run, find, open_with, outline,
  paste_rows, row_of, set_last_month, transfer,
}
import ./testing/pats_cast { book_with_transfer, small_book }

with test_tabs

test "a first visit shows the sample" { expect open_tab("/").is_visible("Folake Adeyemi") }

test "the outline has everyone's place, volume, rate and earnings" {
  tab = open_with(small_book())
  expect outline(tab) == ["Pat", "-Sade", "--Ada", "-Sani", "--Bayo"]
  expect tab.texts(css("[data-person] .volume"))
    == ["₦3.3m", "₦2.7m", "₦1.2m", "₦600,000", "₦600,000"]
  expect tab.texts(css("[data-person] .rate")) == ["70%", "55%", "55%", "40%", "40%"]
  expect tab.texts(css("[data-person] .earned"))
    == ["₦315.00", "₦55.00", "₦660.00", "₦0.00", "₦160.00"]
}

test "Undo takes back a drag first, and then what was saved" {
  tab = open_with(small_book())
  expect tab.is_disabled("Undo")
  transfer(tab, "Ada", "Sani", 9)
  tab.click("Confirm transfer")
  transfer(tab, "Bayo", "Sade", 9)

  tab.press("ctrl+z")
  expect outline(tab) == ["Pat", "-Sade", "-Sani", "--Ada", "--Bayo"]
  tab.click("Undo")
  expect outline(tab) == ["Pat", "-Sade", "--Ada", "-Sani", "--Bayo"]
  tab.press("ctrl+shift+z")
  expect outline(tab) == ["Pat", "-Sade", "-Sani", "--Ada", "--Bayo"]
}

test "Undo never erases another tab's work, even before this one has heard of it" {
  tab = open_with(small_book())
  transfer(tab, "Ada", "Sani", 20)
  tab.click("Confirm transfer")
  tab.store(:local, "book", json.encode(book_with_transfer()), is_heard: each(true, false))
  tab.press("ctrl+z")
  expect outline(tab) == ["Pat", "-Sade", "--Ada", "--Bayo", "-Sani"] and tab.is_disabled("Undo")
}

test "a save on top of another tab's work can be undone, but no further" {
  tab = open_with(small_book())
  transfer(tab, "Ada", "Pat", 20)
  tab.click("Confirm transfer")
  transfer(tab, "Ada", "Sani", 21)
  tab.store(:local, "book", json.encode(book_with_transfer()), is_heard: false)
  tab.click("Confirm transfer")
  tab.click("Confirm transfer")
  tab.press("ctrl+z")
  tab.press("ctrl+z")
  expect outline(tab) == ["Pat", "-Sade", "--Ada", "--Bayo", "-Sani"]
}

test "every screen fits a phone, with a preview open" {
  tab = open_tab("/")
  tab.resize(360, 740)
  tab.click("Try moving Emeka Obi to Ngozi Eze")
  sheet = tab.bounding_box(css("aside"))
  expect sheet.width <= 360.0 and sheet.y + sheet.height <= 741.0

  for screen in ["Activity", "Statements", "Rates", "Network"] {
    tab.click(role(:tab, screen))
    expect not tab.overflows_horizontally(css("html"))
  }
}

const one_long_word = "Oluwadamilola".repeat(6)

// Its sums pass ₦1 trillion, and one of its two long names has nowhere to wrap.
fn outsize_book() -> Book {
  sales = "1/3/2027,Ada,100000000000,99999999999.99\n".repeat(11)
    + "31/3/2027,Ada,1,1\n2/3/2027,Emeka,100,1"
  renamed(renamed(chidis_book(sales), "Ada", one_long_word), "Emeka", ikeja)
}

const window_widths = [320, 390, 700, 767, 768, 820, 960, 1366]

test "no statement cuts off a name or a sum, at any width" {
  set_time_limit(2m)
  tab = open_with(outsize_book())
  tab.click("Statements")
  tab.click(each("Statement for Chidi", "Statement for {one_long_word}", "The company’s statement"))
  for width in window_widths {
    tab.resize(width, 850)
    expect not tab.overflows_horizontally(
      css(".statement, .statement :is(h2, p, dl, dd, td), .items")
    )
  }
}

test "no screen cuts off a name, at any width" {
  set_time_limit(2m)
  screen = each("Network", "Activity", "Statements", "Rates")
  tab = open_with(outsize_book())
  tab.click(role(:tab, screen))
  if screen == "Rates" { tab.type("Rate for tier 1", "41") }
  expect tab.is_visible(ikeja)
  for width in window_widths {
    tab.resize(width, 850)
    expect not tab.overflows_horizontally(css(".name, td"))
  }
}

test "no question, pay run or statement cuts off a correction or a debt, at any width" {
  set_time_limit(2m)
  tab = open_with(closing.close(outsize_book(), march(1).year_month()))
  paste_rows(tab, "1/3/2027,Chidi,1,1")
  tab.click("Replace its saved rows")
  tab.click("Save activity")
  presses: List<Text> =
    each([], ["Save the change", "Next month", "Statements", "Statement for {one_long_word}"])
  for button in presses { tab.click(button) }
  expect tab.has_text(css("dialog:is(.correction, .statement)"), "−₦797,500,000,000.61")
  for width in window_widths {
    tab.resize(width, 850)
    expect not tab.overflows_horizontally(
      css(
        "dialog:is(.correction, .statement), :is(.correction, .payslip) li, .pay-run, .payments td"
      )
    )
  }
}

test "a row of the outline grows to hold a name that wraps" {
  tab = open_with(outsize_book())
  tab.resize(390, 800)
  name = tab.bounding_box(row_of(ikeja))
  row = tab.bounding_box(css("[role=treeitem]", showing: ikeja))
  expect row.y <= name.y and name.y + name.height <= row.y + row.height
}

test "the background fills the window on every screen, however short that is" {
  set_time_limit(2m)
  tab = open_with(each(small_book(), book.empty))
  tab.resize(1366, 850)
  for screen in ["Rates", "Activity", "Statements", "Network"] {
    tab.click(role(:tab, screen))
    paper = tab.bounding_box(css("body"))
    expect paper.y <= 0.0 and paper.y + paper.height >= 850.0
  }
}

test "a finger can drag someone" {
  tab = open_with(small_book())
  tab.finger_down(row_of("Ada"), 5.0, 8.0)
  wait(1s)
  tab.finger_move(row_of("Sani"), 5.0, 8.0)
  tab.finger_up()
  expect tab.texts(css(".moves p")) == ["Ada leaves Sade for Sani."]
}

// Each agent handles ₦310,000 in the month, each team of 20 earns 50%, and each region 72.5%.
fn large_paste() -> (Text, Text) {
  var names = "", activity = ""
  for agent in 0..1_000 {
    if agent % 200 == 0 { names.add("Partner {agent / 200}\n") }
    if agent % 20 == 0 { names.add(" Supervisor {agent / 20}\n") }
    names.add("  Agent {agent}\n")
    for day in 1..=31 { activity.add("{day}/3/2027\tAgent {agent}\t10,000\t100\n") }
  }

  (names, activity)
}

test "a thousand agents, with a row for every day" {
  set_time_limit(5m)
  (names, activity) = large_paste()
  tab = open_with(book.empty)
  tab.click("Paste an outline")
  tab.paste("People", names)
  tab.click("Add them")
  tab.click("Paste activity")
  tab.add_file("march.csv", "text/csv", activity.bytes)
  tab.type(css("dialog input[type=file]"), "march.csv")
  tab.click("Save activity")
  tab.reload()
  expect tab.texts(css(".summary dd"))
    == ["₦1,240,000.00", "₦310,000.00", "₦697,500.00", "₦852,500.00"]

  find(tab, "Agent 999")
  tab.type("New supervisor", "Supervisor 0")
  tab.press("enter")
  tab.type("Day of the month", "1")
  expect tab.texts(css(".effects .name"))
    == ["Partner 0", "Supervisor 0", "Supervisor 49", "Partner 4", "The company"]
  expect tab.texts(css(".effects .gain"))
    == ["+₦697.50", "+₦310.00", "−₦310.00", "−₦697.50", "₦0.00"]

  tab.click("Confirm transfer")
  tab.click("Activity")
  expect download_lines(tab, "Every statement (CSV)").size == 4_001

  expect close_month(tab).contains("It pays 1,055 people a total of ₦2,247,500.00.")
  clear_closed_month(tab)
  expect download_pay_run(tab).size == 1_057

  set_last_month(tab, "Agent 0", "2027-03")
  expect download_pay_run(tab).size == 1_057
  tab.click("Next month")
  expect download_pay_run(tab).size == 1_056
}

test "nothing panics, whatever is clicked" {
  set_time_limit(5m)
  tab = open_with(book_with_transfer())
  transfer(tab, "Ada", "Sani", 9)
  tab.click(role(:tab, each("Network", "Activity", "Statements", "Rates")))
  tab.run_random_steps(60)
}

test "nothing panics, whatever is clicked in a closed month or a cleared one" {
  set_time_limit(5m)
  month = march(1).year_month()
  closed = closing.close(book_with_transfer(), month)
  tab = open_with(each(closed, closed.with_month_cleared(month)))
  tab.click(role(:tab, each("Network", "Statements")))
  tab.run_random_steps(40)
}

test "another tab can empty the book while a preview and a statement are open" {
  tab = open_with(small_book())
  transfer(tab, "Ada", "Sani", 9)
  tab.click(row_of("Sani"))
  tab.click("Statement")
  tab.store(:local, "book", json.encode(book.empty))
  tab.click("Close")
  expect tab.is_visible("Begin with your network") and tab.count(css(".preview")) == 0
}
