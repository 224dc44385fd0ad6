// Steps that a user takes on the page, and ways to read it back, whoever is in the book.
import json
import test_tabs { BrowserTab, css, open_blank_tab, role }
import ../rules/book { Book }

// The page opens on Network, on the 15th of the latest month that has rows.
pub fn open_with(book: Book) -> BrowserTab {
  tab = open_blank_tab()
  tab.store(:local, "book", json.encode(book))
  tab.visit("/")
  tab
}

pub fn open_on_march(book: Book) -> BrowserTab {
  tab = open_with(book)
  go_to(tab, "2027-03-15")
  tab
}

pub fn open_backup(tab: BrowserTab, contents: [u8]) {
  tab.add_file("backup.json", "application/json", contents)
  tab.click("Your data")
  tab.type(css("dialog input[type=file]"), "backup.json")
}

pub fn go_to(tab: BrowserTab, date: Str) {
  tab.click(role(:tab, "Network"))
  tab.type("Transfers start on", date)
  tab.press("enter")
}

pub fn row_of(name: Str) -> Text { css(".outline .name", text: name) }

pub fn find(tab: BrowserTab, name: Str) {
  tab.click(role(:tab, "Network"))
  tab.type("Find someone", name)
  tab.press("enter")
}

pub fn open_form(tab: BrowserTab, name: Str) {
  tab.click(row_of(name))
  tab.click("Edit")
}

pub fn transfer(tab: BrowserTab, name: Str, to: Str, day: Int) {
  tab.type("Day of the month", "{day}")
  tab.drag(row_of(name), row_of(to))
}

// The month is written as 2027-03, or is empty.
pub fn set_last_month(tab: BrowserTab, name: Str, month: Str) {
  find(tab, name)
  tab.click("Edit")
  tab.type("Last month", month)
  tab.click("Save")
}

pub fn paste_outline(tab: BrowserTab, text: Str) {
  tab.click(role(:tab, "Network"))
  tab.click("Paste an outline")
  tab.type("People", text)
}

pub fn paste_rows(tab: BrowserTab, text: Str) {
  tab.click("Activity")
  tab.click("Paste activity")
  tab.type("Rows", text)
}

pub fn add_rows(tab: BrowserTab, text: Str) {
  paste_rows(tab, text)
  tab.click("Add to its saved rows")
  tab.click("Save activity")
}

// Closes the month that's on screen, and returns what was asked.
pub fn close_month(tab: BrowserTab) -> ignorable Text {
  tab.click("Statements")
  tab.click(css(".pay-run header .primary"))
  asked = tab.texts(css("dialog[open]")).join("")
  tab.click("Close the month")
  asked
}

pub fn clear_closed_month(tab: BrowserTab) {
  tab.click("Activity")
  tab.click("Clear the month")
  tab.click("Clear its rows")
}

// Returns the names in the outline, each after a dash for every person above them.
pub fn outline(tab: BrowserTab) -> List<Text> {
  tab.texts(css(".outline .name")).map(name => {
    level = tab.attribute(css("[role=treeitem]", showing: name), "aria-level")?.to_int()
      else panic("a row has a level")
    "{"-".repeat(level - 1)}{name}"
  })
}

pub fn earnings(tab: BrowserTab) -> List<Text> { tab.texts(css("[data-person] .earned")) }

// Returns the lengths of a chart's bars, as they're written in their styles.
pub fn styles(tab: BrowserTab, selectors: [Text]) -> List<Text> {
  selectors.map(selector => tab.attribute(css(selector), "style") else "")
}

// Returns each row of a table, with a bar between its cells.
pub fn rows(tab: BrowserTab, table: Str) -> List<Text> {
  cells = tab.texts(css("{table} tbody td")).filter(cell => not cell.is_empty())
  cells.chunks(tab.count(css("{table} thead th"))).map(row => row.join(" | "))
}

pub fn problems(tab: BrowserTab) -> List<Text> { tab.texts(css(".problems li")) }

// Returns the question about closed months, and then who gains and loses.
pub fn asked(tab: BrowserTab) -> List<Text> { tab.texts(css(".correction :is(h2, li)")) }

pub fn pay_run_summary(tab: BrowserTab) -> Text { tab.texts(css(".pay-run hgroup p")).join("") }

// Returns the rows of the pay run that have any sum but 0.
pub fn payments(tab: BrowserTab) -> List<Text> {
  tab.click("Statements")
  rows(tab, ".payments").filter(row => not row.ends_with(" | ₦0.00".repeat(5)))
}

// `file` is an item of the menu on Statements.
pub fn download(tab: BrowserTab, file: Str) -> Text {
  tab.click("Statements")
  tab.click("Download")
  tab.click(file)
  tab.downloads().last()?.text() else ""
}

pub fn download_lines(tab: BrowserTab, file: Str) -> List<Text> {
  download(tab, file).lines().map(line => copy line)
}

pub fn download_pay_run(tab: BrowserTab) -> List<Text> { download_lines(tab, "Pay run (CSV)") }
