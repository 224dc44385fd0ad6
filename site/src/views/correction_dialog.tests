import json
import test_tabs { BrowserTab, css, role }
import ../rules/closing
import ../testing/builders { march }
import ../testing/chidis_cast {
  chidis_book, five_sales, march_closed, move_ada_to_dayo, run_after_adas_move,
}
import ../testing/edits { Edit, book_to_edit, prepare }
import ../testing/page {
  add_rows, asked, close_month, download_pay_run, open_on_march, paste_rows, pay_run_summary,
  payments, row_of,
}

with test_tabs

test "a backdated transfer asks, leaves March's pay run alone, and goes through April's" {
  set_time_limit(2m)
  tab = open_on_march(march_closed(five_sales))
  recorded = download_pay_run(tab)
  move_ada_to_dayo(tab)
  expect asked(tab)
    == ["Change what was earned in March 2027?", "Dayo +₦1,200.00", "Chidi −₦1,200.00"]
  tab.click("Save the change")
  expect download_pay_run(tab) == recorded

  tab.click("Next month")
  expect close_month(tab).contains("It pays 3 people a total of ₦2,400.00.")
  tab.reload()
  expect download_pay_run(tab) == run_after_adas_move
}

test "a debt is worked off, and a canceled transfer is corrected back" {
  set_time_limit(2m)
  tab = open_on_march(march_closed(five_sales))
  move_ada_to_dayo(tab)
  tab.click("Save the change")
  tab.click("Next month")
  close_month(tab)
  paste_rows(tab, "3/5/2027,Ada,3000000,5000\n4/5/2027,Bayo,2000000,3000")
  tab.click("Save activity")
  expect asked(tab).is_empty()
  expect payments(tab) == [
    "Ada | ₦2,000.00 | ₦0.00 | ₦0.00 | ₦2,000.00 | ₦0.00",
    "Bayo | ₦1,200.00 | ₦0.00 | ₦0.00 | ₦1,200.00 | ₦0.00",
    "Chidi | ₦800.00 | ₦0.00 | ₦1,200.00 | ₦0.00 | ₦400.00",
  ]
  expect pay_run_summary(tab).ends_with("The company earns ₦4,000.00, with no corrections.")

  tab.click("Network")
  tab.click(row_of("Ada"))
  tab.click("Cancel the transfer on 16 Mar 2027")
  expect asked(tab)
    == ["Change what was earned in March 2027?", "Chidi +₦1,200.00", "Dayo −₦1,200.00"]
  tab.click("Save the change")
  expect payments(tab) == [
    "Bayo | ₦2,000.00 | ₦0.00 | ₦0.00 | ₦2,000.00 | ₦0.00",
    "Ada | ₦2,000.00 | ₦0.00 | ₦0.00 | ₦2,000.00 | ₦0.00",
    "Chidi | ₦0.00 | +₦1,200.00 | ₦1,200.00 | ₦0.00 | ₦0.00",
    "Dayo | ₦0.00 | −₦1,200.00 | ₦0.00 | ₦0.00 | ₦1,200.00",
  ]
  expect pay_run_summary(tab).ends_with("The company earns ₦4,000.00, with no corrections.")
}

test "a reversed row leaves debts, which reduce nobody else's payment" {
  tab = open_on_march(march_closed(five_sales))
  tab.click("Activity")
  tab.click("Fee of Ada on 20 Mar")
  tab.click("Remove this row")
  expect asked(tab)[1..] == ["Chidi −₦400.00", "Ada −₦1,600.00", "The company −₦2,000.00"]
  tab.click("Save the change")
  tab.click("Next month")
  expect close_month(tab).contains("It pays 1 person a total of ₦400.00.")
  expect payments(tab) == [
    "Emeka | ₦400.00 | ₦0.00 | ₦0.00 | ₦400.00 | ₦0.00",
    "Chidi | ₦0.00 | −₦400.00 | ₦0.00 | ₦0.00 | ₦400.00",
    "Ada | ₦800.00 | −₦1,600.00 | ₦0.00 | ₦0.00 | ₦800.00",
  ]
  expect download_pay_run(tab).last() == "The company,1800.00,-2000.00,,,"
}

test "late rows are asked about together, even for a month before the first" {
  tab = open_on_march(march_closed(five_sales))
  add_rows(tab, "28/2/2027,Ada,100000,500\n31/3/2027,Emeka,1000000,0.03")
  expect asked(tab) == [
    "Change what was earned in February 2027 and March 2027?",
    "Emeka +₦800.01",
    "The company +₦300.02",
    "Ada +₦200.00",
    "Chidi −₦800.00",
  ]
  tab.click("Save the change")
  tab.click("Next month")
  expect payments(tab) == [
    "Emeka | ₦400.00 | +₦800.01 | ₦0.00 | ₦1,200.01 | ₦0.00",
    "Ada | ₦800.00 | +₦200.00 | ₦0.00 | ₦1,000.00 | ₦0.00",
    "Chidi | ₦0.00 | −₦800.00 | ₦0.00 | ₦0.00 | ₦800.00",
  ]
}

fn raise_first_rate(tab: BrowserTab) {
  tab.click(role(:tab, "Rates"))
  tab.type("Rate for tier 1", "45")
  tab.click("Save rates")
}

test "new rates from a closed month ask" {
  tab = open_on_march(march_closed(five_sales))
  raise_first_rate(tab)
  expect asked(tab)[1..] == ["Ada +₦700.00", "Emeka +₦400.00", "Chidi −₦1,100.00"]
  tab.click("Save the change")
  tab.click("Next month")
  expect payments(tab) == [
    "Ada | ₦900.00 | +₦700.00 | ₦0.00 | ₦1,600.00 | ₦0.00",
    "Emeka | ₦450.00 | +₦400.00 | ₦0.00 | ₦850.00 | ₦0.00",
    "Chidi | ₦0.00 | −₦1,100.00 | ₦0.00 | ₦0.00 | ₦1,100.00",
  ]
}

test "new rates from an open month don't" {
  tab = open_on_march(march_closed(five_sales))
  tab.click("Next month")
  raise_first_rate(tab)
  expect asked(tab).is_empty()
  expect payments(tab) == [
    "Ada | ₦900.00 | ₦0.00 | ₦0.00 | ₦900.00 | ₦0.00",
    "Emeka | ₦450.00 | ₦0.00 | ₦0.00 | ₦450.00 | ₦0.00",
  ]
}

test "a change asks even if its months cancel out" {
  tab = open_on_march(chidis_book("5/3/2027,Ada,100000,1000"))
  close_month(tab)
  paste_rows(tab, "5/2/2027,Ada,100000,1000\n5/3/2027,Ada,100000,0")
  tab.click("Replace its saved rows")
  tab.click("Save activity")
  expect asked(tab) == ["Change what was earned in February 2027 and March 2027?"]
  expect tab.is_visible("Over these months together, nobody gains or loses.")
}

test "declining saves nothing and loses nothing that was typed, and Undo and Redo don't ask" {
  set_time_limit(3m)
  kind = each(Edit.all.filter(it => it.is_correction))
  tab = open_on_march(closing.close(book_to_edit(), march(1).year_month()))
  before = tab.stored(:local, "book")
  prepare(tab, kind)
  tab.click(kind.button)
  tab.click("Don’t save")
  tab.click(kind.button)
  tab.press("escape")
  expect tab.stored(:local, "book") == before

  tab.click(kind.button)
  tab.click("Save the change")
  after = tab.stored(:local, "book")
  expect after != before

  tab.click("Undo")
  expect tab.stored(:local, "book") == before
  tab.click("Redo")
  expect tab.stored(:local, "book") == after
}

test "a yes saves nothing if another tab has changed the book since the question" {
  tab = open_on_march(march_closed(five_sales))
  raise_first_rate(tab)
  theirs = json.encode(chidis_book(five_sales))
  tab.store(:local, "book", theirs, is_heard: each(true, false))
  tab.click("Save the change")
  expect tab.stored(:local, "book") == theirs
  expect tab.has_text(css("body"), "Another tab has just changed the data")
}

test "someone who has been paid can be renamed but not removed, and empty months carry their debt" {
  set_time_limit(2m)
  tab = open_on_march(chidis_book("5/3/2027,Ada,100000,1000"))
  close_month(tab)
  tab.click("Activity")
  tab.click("Fee of Ada on 5 Mar")
  tab.click("Remove this row")
  tab.click("Save the change")

  tab.click("Network")
  for name in ["Emeka", "Ada"] {
    tab.click(row_of(name))
    tab.click("Edit")
    tab.click("Remove")
  }

  expect tab.is_visible("Ada can’t be removed, since they have figures in a closed month.")
  tab.type("Name", "Ada Obi")
  tab.click("Save")
  expect tab.texts(css(".outline .name")) == ["Chidi", "Bayo", "Ada Obi", "Dayo"]
  expect payments(tab) == ["Ada Obi | ₦400.00 | ₦0.00 | ₦0.00 | ₦400.00 | ₦0.00"]

  for figures in ["−₦400.00 | ₦0.00", "₦0.00 | ₦400.00"] {
    tab.click("Next month")
    expect close_month(tab).contains("It pays nobody.")
    expect payments(tab) == ["Ada Obi | ₦0.00 | {figures} | ₦0.00 | ₦400.00"]
  }
}
