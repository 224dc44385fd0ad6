import test_tabs { css, open_tab }
import ../rules/book
import ../testing/backups { older_backup }
import ../testing/chidis_cast { four_sales, march_closed }
import ../testing/page {
  add_rows, close_month, download_pay_run, earnings, find, open_backup, open_with, outline,
  paste_outline, pay_run_summary, problems, set_last_month,
}
import ../testing/pats_cast { small_book }

with test_tabs

test "from an empty page to a month's pay" {
  tab = open_with(book.empty)
  expect tab.is_visible("Begin with your network")
  paste_outline(tab, "Uche\n  Ify\n    Obi\n    Lola")
  expect tab.texts(css(".adds"))
    == ["This adds 1 regional partner, 1 supervisor, and 2 kiosk agents."]
  tab.click("Add them")
  expect outline(tab) == ["Uche", "-Ify", "--Obi", "--Lola"]

  // At the standard rates, Obi and Lola earn 40%, and their ₦5m together takes Ify to 50%.
  tab.click("Paste activity")
  tab.type("Rows", "1/5/2027, Obi, 3000000, 300\n2/5/2027, Lola, 2000000, 100")
  tab.click("Save activity")
  expect earnings(tab) == ["₦0.00", "₦40.00", "₦120.00", "₦40.00"]
}

test "an outline can't move someone who is already there" {
  tab = open_with(small_book())
  paste_outline(tab, "Sani\n  Ada\n  Obi")
  expect problems(tab) == ["Line 2: There’s already someone called Ada."]
  expect tab.is_disabled("Add them")
}

test "a list from Word is refused, and adds nobody" {
  tab = open_with(book.empty)
  tab.click("Paste an outline")
  tab.paste("People", each("•\tChidi\no\tBayo", "1.\tChidi\na.\tBayo"))
  advice = "This begins with a list marker. Take the markers out, and indent the names."
  expect problems(tab) == ["Line 1: {advice}", "Line 2: {advice}"]
  expect tab.is_disabled("Add them")
}

test "a bullet can still be followed by a space, and a name by a tab" {
  tab = open_with(book.empty)
  tab.click("Paste an outline")
  tab.paste("People", "• Chidi\n  Bayo\tIkeja")
  tab.click("Add them")
  expect outline(tab) == ["Chidi", "-Bayo"] and tab.texts(css(".who small")).last() == "Ikeja"
}

test "a newcomer with a name that's taken is a problem, and isn't dropped" {
  set_time_limit(2m)
  tab = open_with(march_closed(four_sales))
  set_last_month(tab, "Emeka", "2027-03")
  (line, name) = each(("Emeka, Kaduna", "Emeka"), ("Emeka", "Emeka"), ("Ada", "Ada"))
  paste_outline(tab, "Femi, Kano\n{line}\nGozie, Jos")
  expect problems(tab) == ["Line 2: There’s already someone called {name}."]
  expect tab.is_disabled("Add them")
}

test "a newcomer can't be named twice, though someone in the network can head two lists" {
  tab = open_with(march_closed(four_sales))
  paste_outline(tab, "Femi\n  Gozie\nFEMI\n  Hauwa")
  expect problems(tab) == ["Line 3: There’s already someone called FEMI."]

  tab.type("People", "Dayo\n  Gozie\nDayo\n  Hauwa")
  expect problems(tab).is_empty() and tab.texts(css(".adds")) == ["This adds 2 kiosk agents."]
  tab.click("Add them")
  expect outline(tab)[3..] == ["-Dayo", "--Emeka", "--Gozie", "--Hauwa"]
}

test "a team doesn't join someone whose place is another" {
  set_time_limit(2m)
  tab = open_with(march_closed(four_sales))
  paste_outline(tab, "Ada, Kaduna\n  Hauwa, Zaria")
  expect problems(tab)
    == ["Line 1: There’s already someone called Ada, and their place isn’t Kaduna."]
  expect tab.is_disabled("Add them")
  tab.click("Cancel")

  find(tab, "Ada")
  tab.click("Edit")
  tab.type("Place", "kaduna")
  tab.click("Save")
  paste_outline(tab, "{each("Ada, Kaduna", "Ada")}\n  Hauwa, Zaria")
  tab.click("Add them")
  expect outline(tab) == ["Chidi", "-Bayo", "--Ada", "---Hauwa", "-Dayo", "--Emeka"]
}

test "a team joins the supervisor whose name has a comma, and not his namesake" {
  set_time_limit(2m)
  tab = open_with(march_closed(four_sales))
  tab.click("Add a person")
  tab.type("Name", "Bayo, Kano")
  tab.type("Role", "Supervisor")
  tab.type("Place", "Sabon Gari")
  tab.click("Save")

  paste_outline(tab, "{each("Bayo, Kano", "Bayo, Kano, Sabon Gari")}\n  Hauwa\n  Sani")
  expect tab.texts(css(".adds")) == ["This adds 2 kiosk agents."]
  tab.click("Add them")
  add_rows(tab, "8/4/2027,Hauwa,3000000,10000\n8/4/2027,Sani,3000000,10000")
  expect download_pay_run(tab)[1..] == [
    "Chidi,0.00,0.00,0.00,0.00,0.00",
    "Bayo,0.00,0.00,0.00,0.00,0.00",
    "Ada,800.00,0.00,0.00,800.00,0.00",
    "Dayo,0.00,0.00,0.00,0.00,0.00",
    "Emeka,0.00,0.00,0.00,0.00,0.00",
    `"Bayo, Kano",2000.00,0.00,0.00,2000.00,0.00`,
    "Hauwa,4000.00,0.00,0.00,4000.00,0.00",
    "Sani,4000.00,0.00,0.00,4000.00,0.00",
    "The company,11200.00,0.00,,,",
  ]
}

test "a team under the company reports to the company, which stays one row of the pay run" {
  set_time_limit(2m)
  tab = open_with(march_closed(four_sales))
  paste_outline(tab, "The company\n  Femi\n  Gozie")
  expect tab.texts(css(".adds")) == ["This adds 2 kiosk agents."]
  tab.click("Add them")
  expect outline(tab) == ["Chidi", "-Bayo", "--Ada", "-Dayo", "--Emeka", "Femi", "Gozie"]

  add_rows(tab, "8/4/2027,Femi,3000000,10000\n8/4/2027,Gozie,3000000,10000")
  expect close_month(tab).contains("It pays 3 people a total of ₦8,800.00.")
  expect download_pay_run(tab).filter(row => row.starts_with("The company"))
    == ["The company,13200.00,0.00,,,"]
}

test "the company isn't put under anyone" {
  tab = open_with(march_closed(four_sales))
  paste_outline(tab, "Chidi\n  the  COMPANY")
  expect problems(tab) == ["Line 2: The company can’t be under anyone."]
  expect tab.is_disabled("Add them")
}

test "an older partner called The company is still paid, and has to be renamed for an outline" {
  set_time_limit(2m)
  tab = open_tab("/")
  if each(true, false) {
    open_backup(tab, older_backup.bytes)
  } else {
    tab.store(:local, "book", older_backup)
  }

  tab.reload()
  tab.click("Statements")
  expect pay_run_summary(tab).contains("It pays 4 people a total of ₦10,800.00.")
  paste_outline(tab, "The company\n  Hauwa")
  expect problems(tab) == ["Line 1: Someone in the network is called The company. Rename them."]
  tab.click("Cancel")

  find(tab, "The company")
  tab.click("Edit")
  tab.type("Name", "Head office")
  tab.click("Save")
  paste_outline(tab, "The company\n  Hauwa")
  tab.click("Add them")
  expect outline(tab)[4..] == ["Head office", "-Femi", "-Gozie", "Hauwa"]
}
