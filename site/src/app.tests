import json
import test_tabs { css, open_tab, role, wait }
import ./helpers { book_with_transfer, open_with, outline, row_of, small_book, transfer }

with test_tabs

test "a first visit shows the sample" { expect open_tab("/").is_visible("Folake Adeyemi") }

test "the outline has everyone's place, volume, rate and earnings" {
  tab = open_with(small_book())
  expect outline(tab) == ["Pat", "-Sade", "--Ada", "-Sani", "--Bayo"]
  expect tab.texts(css("[data-person] .volume"))
    == ["₦3.3m", "₦2.7m", "₦1.2m", "₦600,000", "₦600,000"]
  expect tab.texts(css("[data-person] .rate")) == ["70%", "55%", "55%", "40%", "40%"]
  expect tab.texts(css("[data-person] .earned"))
    == ["₦315.00", "₦55.00", "₦660.00", "₦0.00", "₦160.00"]
}

test "Undo takes back a drag first, and then what was saved" {
  tab = open_with(small_book())
  expect tab.is_disabled("Undo")
  transfer(tab, "Ada", "Sani", 9)
  tab.click("Confirm transfer")
  transfer(tab, "Bayo", "Sade", 9)

  tab.press("ctrl+z")
  expect outline(tab) == ["Pat", "-Sade", "-Sani", "--Ada", "--Bayo"]
  tab.click("Undo")
  expect outline(tab) == ["Pat", "-Sade", "--Ada", "-Sani", "--Bayo"]
  tab.press("ctrl+shift+z")
  expect outline(tab) == ["Pat", "-Sade", "-Sani", "--Ada", "--Bayo"]
}

test "Undo never erases another tab's work, even before this one has heard of it" {
  tab = open_with(small_book())
  transfer(tab, "Ada", "Sani", 20)
  tab.click("Confirm transfer")
  tab.store(:local, "book", json.encode(book_with_transfer()), is_heard: each(true, false))
  tab.press("ctrl+z")
  expect outline(tab) == ["Pat", "-Sade", "--Ada", "--Bayo", "-Sani"] and tab.is_disabled("Undo")
}

test "every screen fits a phone, with a preview open" {
  tab = open_tab("/")
  tab.resize(360, 740)
  tab.click("Try moving Emeka Obi to Ngozi Eze")
  sheet = tab.bounding_box(css("aside"))
  expect sheet.width <= 360.0 and sheet.y + sheet.height <= 741.0

  for screen in ["Activity", "Statements", "Rates", "Network"] {
    tab.click(role(:tab, screen))
    expect not tab.overflows_horizontally(css("html"))
  }
}

test "a finger can drag someone" {
  tab = open_with(small_book())
  tab.finger_down(row_of("Ada"), 5.0, 8.0)
  wait(1s)
  tab.finger_move(row_of("Sani"), 5.0, 8.0)
  tab.finger_up()
  expect tab.texts(css(".moves p")) == ["Ada leaves Sade for Sani."]
}
