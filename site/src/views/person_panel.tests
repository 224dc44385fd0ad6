import test_tabs { css, open_tab }
import ../rules/book { Book }
import ../testing/builders { moved }
import ../testing/chidis_cast { four_sales, march_closed }
import ../testing/page { download_lines, find, open_with, outline, row_of, styles }
import ../testing/pats_cast { ada, book_with_transfer, sani, small_book, small_network }

with test_tabs

test "a person's panel has their figures, and the way to the next tier" {
  tab = open_with(small_book())
  tab.click(row_of("Sade"))
  expect tab.texts(css(".person dd")) == ["₦55.00", "₦2.7m", "55%"]
  expect tab.texts(css(".next-tier")) == ["₦300,000.00 more volume would reach 70%."]
  expect styles(tab, [".progress span"]) == ["width: 90%;"]

  find(tab, "pat")
  expect tab.texts(css(".next-tier")) == ["This is the top tier."]
}

test "a fee climbs the line of the chosen day, and skips a supervisor who is outranked" {
  tab = open_with(Book { ..small_book(), network: moved(small_network(), ada, sani, 10) })
  tab.click(row_of("Ada"))
  expect tab.texts(css(".ladder strong")) == ["The company", "Pat", "Sani", "Ada"]
  expect tab.texts(css(".ladder small"))
    == ["keeps the other 30%", "70% − 55% = 15%", "40%, with 55% already paid", "55%"]
  expect tab.texts(css(".ladder .share")) == ["₦30.00", "₦15.00", "₦0.00", "₦55.00"]
  expect styles(tab, [1, 2, 3, 4].map(n => ".ladder li:nth-child({n}) .track span")) == [
    "left: 70%; width: 30%;",
    "left: 55%; width: 15%;",
    "left: 40%; width: 0%;",
    "left: 0%; width: 55%;",
  ]

  tab.type("Day of the month", "9")
  expect tab.texts(css(".ladder strong")) == ["The company", "Pat", "Sade", "Ada"]
}

test "a transfer can be made without dragging, and the company can be what gains" {
  tab = open_with(small_book())
  tab.type("Day of the month", "1")
  tab.click(row_of("Sani"))
  tab.click("New supervisor")
  expect tab.texts(css("[role=option]")) == ["Sade", "The company"]
  tab.click(css("[role=option]", text: "The company"))
  expect tab.texts(css(".effects .name")) == ["Pat", "The company"]
  expect tab.texts(css(".effects .gain")) == ["−₦315.00", "+₦315.00"]
}

test "a transfer to the company says so in the preview and the statement" {
  set_time_limit(2m)
  tab = open_with(march_closed(four_sales))
  tab.type("Day of the month", "6")
  tab.click(row_of("Ada"))
  tab.type("New supervisor", "the company")
  tab.press("enter")
  expect tab.texts(css(".moves p")) == ["Ada leaves Bayo for the company."]
  tab.click("Confirm transfer")
  tab.click("Statement")
  expect tab.is_visible("Kiosk agent. Reports to Bayo (1–5 Apr) and the company (6–30 Apr).")
  tab.click("Close")
  expect download_lines(tab, "Everyone’s total (CSV)")[1..] == [
    "Chidi,Regional partner,,0.00,40.00,0.00",
    "Bayo,Supervisor,,0.00,40.00,0.00",
    "Ada,Kiosk agent,,1000000.00,40.00,800.00",
    "Dayo,Supervisor,,0.00,40.00,0.00",
    "Emeka,Kiosk agent,,0.00,40.00,0.00",
    "The company,,,,,1200.00",
  ]
}

test "on a phone, a transfer that's picked by name brings its preview into view" {
  tab = open_with(small_book())
  tab.resize(360, 640)
  tab.click(row_of("Ada"))
  tab.type("New supervisor", "Sani")
  tab.press("enter")
  expect tab.bounding_box("Confirm transfer").y > tab.bounding_box(css("aside")).y
}

test "a saved transfer is listed, and can be canceled" {
  tab = open_with(book_with_transfer())
  tab.click(row_of("Bayo"))
  expect tab.texts(css(".history span")) == ["At first", "From 12 Mar 2027"]
  expect tab.texts(css(".history strong")) == ["Sani", "Sade"]
  tab.click("Cancel the transfer on 12 Mar 2027")
  expect outline(tab) == ["Pat", "-Sade", "--Ada", "-Sani", "--Bayo"]
}

test "the sample's suggestion changes two rates, and isn't offered once it's done" {
  tab = open_tab("/")
  tab.click("Try moving Emeka Obi to Ngozi Eze")
  expect tab.count(css(".effects .old-rate")) == 2
  tab.click("Confirm transfer")
  expect not tab.is_visible("Try moving Emeka Obi to Ngozi Eze")
}
