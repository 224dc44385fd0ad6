import test_tabs { BrowserTab, css, wait }
import ../testing/builders { renamed }
import ../testing/chidis_cast { chidis_book, five_sales, four_sales, march_closed }
import ../testing/page { find, open_with, paste_outline, set_last_month }

with test_tabs

// Ade comes after fifty people whose names begin with his. With teams, they're all supervisors.
fn open_with_adeyemis(have_teams: Bool) -> BrowserTab {
  names = List.filled_by(50, at => "Adeyemi {at + 1}") + ["Ade", "Ngozi  Eze"]
  var text = "Bayo\n"
  for at, name in names {
    text.add(" {name}\n")
    if have_teams { text.add("  Kiosk {at}\n") }
  }

  tab = open_with(march_closed(four_sales))
  paste_outline(tab, text)
  tab.click("Add them")
  tab
}

fn offered(tab: BrowserTab, field: Str, typed: Str) -> List<Text> {
  tab.type(field, typed)
  tab.texts(css("[role=option]"))
}

const ngozi_as_typed = ["Ngozi Eze", "ngozi   eze", " NGOZI\u{a0}EZE "]

test "someone whose whole name is typed comes first, and Enter opens them" {
  set_time_limit(2m)
  tab = open_with_adeyemis(false)
  set_last_month(tab, "Ade", "2027-03")
  find(tab, "Chidi")
  expect offered(tab, "Find someone", "ade")[..2] == ["Ade", "Adeyemi 1"]
  tab.press("enter")
  expect tab.texts(css(".person h2")) == ["Ade"]
  expect tab.texts(css(".last-month")) == ["Last month: March 2027"]
}

test "someone is found however many spaces were saved or typed" {
  set_time_limit(2m)
  tab = open_with_adeyemis(false)
  for typed in ngozi_as_typed { expect offered(tab, "Find someone", typed) == ["Ngozi Eze"] }
}

test "a new supervisor is found in the same way, among those on offer" {
  set_time_limit(2m)
  tab = open_with_adeyemis(true)
  find(tab, "Emeka")
  expect offered(tab, "New supervisor", "Ada").is_empty()
  for typed in ngozi_as_typed {
    expect offered(tab, "New supervisor", typed) == ["Ngozi Eze"]
  }

  tab.type("New supervisor", "")
  for key in ["a", "d", "e", "enter"] { tab.press(key) }
  expect tab.texts(css(".moves p")) == ["Emeka leaves Dayo for Ade."]
}

test "a table's search takes any kind of space too" {
  set_time_limit(2m)
  tab = open_with(renamed(chidis_book(five_sales), "Ada", "Ngozi  Eze"))
  (screen, table) = each(("Statements", ".payees"), ("Activity", ".activity"))
  tab.click(screen)
  for space in [" ", "   ", "\u{a0}", "\u{2007}", "\u{202f}", "\u{3000}"] {
    tab.type(css("input[type=search]"), "NGOZI{space}eze")
    wait(1s)
    names = tab.texts(css("{table} .row-link"))
    expect names.size == 1 and names[0].ends_with("Ngozi Eze")
  }
}
