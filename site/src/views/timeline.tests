import test_tabs { css }
import ../testing/page { go_to, open_with, outline, styles }
import ../testing/pats_cast { book_with_transfer, small_book }

with test_tabs

test "the outline follows the date" {
  tab = open_with(book_with_transfer())
  expect tab.texts(css(".has-transfer")) == ["12"]
  tab.type("Day of the month", "11")
  expect outline(tab) == ["Pat", "-Sade", "--Ada", "-Sani", "--Bayo"]
  expect tab.value("Transfers start on") == "2027-03-11"
  tab.type("Day of the month", "12")
  expect outline(tab) == ["Pat", "-Sade", "--Ada", "--Bayo", "-Sani"]
}

test "a typed date can be in another month" {
  tab = open_with(small_book())
  go_to(tab, "2028-02-29")
  expect tab.texts(css(".summary h2")) == ["February 2028"]
  expect tab.count(css(".chart li")) == 29 and tab.texts(css(".chart .chosen")) == ["29"]
}

test "a typed date can be in an unlikely year" {
  tab = open_with(small_book())
  go_to(tab, "1027-03-15")
  expect tab.texts(css(".summary h2")) == ["March 1027"]
}

test "the bars show each day's volume, and the selected branch's part of it" {
  tab = open_with(small_book())
  tab.click(css(".name", text: "Sade"))
  bars = [9, 11, 12, 15].map(day => ".chart li:nth-child({day})")
  expect styles(tab, bars.map(bar => "{bar} .all"))
    == ["height: 60%;", "height: 0%;", "height: 40%;", "height: 100%;"]
  expect styles(tab, bars.map(bar => "{bar} .branch"))
    == ["height: 60%;", "height: 0%;", "height: 0%;", "height: 100%;"]
}

test "a click on a bar chooses that day" {
  tab = open_with(small_book())
  chart = tab.bounding_box(css(".chart"))
  for (place, day) in [(0.2, "1"), (0.8, "1"), (6.2, "7"), (30.8, "31"), (6.8, "7"), (30.2, "31")] {
    tab.point_at("Day of the month", chart.width * place / 31.0, 20.0)
    tab.pointer_down()
    tab.pointer_up()
    expect tab.texts(css(".chart .chosen")) == [day]
  }
}
