// A small book whose figures are easy to work out by hand, and ways to read them off the page.
//
// The rate is 40%, then 55% from ₦1m of volume, and 70% from ₦3m.
//
//     Pat (₦3.3m, 70%)
//       Sade (₦2.7m, 55%) handled ₦1.5m on 15 March, for a fee of ₦100
//         Ada (₦1.2m, 55%) handled ₦900,000 on the 9th for ₦1,000, and ₦300,000 on the 10th for ₦200
//       Sani (₦600,000, 40%)
//         Bayo (₦600,000, 40%) handled ₦600,000 on the 12th, for ₦400
import json
import test_tabs { BrowserTab, css, open_blank_tab, role }
import ./rules/book { Book }
import ./rules/closing
import ./rules/helpers { bayo, march, moved, sade, small_month, small_network, small_plan }
import ./rules/payout { Entry }
import ./rules/plan { Plan, Tier }
import ./text/activity
import ./text/pasted_outline

pub fn small_book() -> Book {
  tiers = small_plan.tiers.map(tier => Tier { ..tier, from: tier.from * 100_000 })
  entries = small_month.map(it => Entry { ..it, amount: it.amount * 100_000, fee: it.fee * 100 })
  Book { network: small_network(), entries }.with_plan(march(1).year_month(), Plan { tiers })
}

// Another book, at the standard rates. Its outline is Chidi, -Bayo, --Ada, -Dayo and --Emeka.
pub fn chidis_book(sales: Str) -> Book {
  nobody = book.empty.network
  people = pasted_outline.read_pasted("Chidi\n Bayo\n  Ada\n Dayo\n  Emeka", nobody).people
  network = nobody.with_people(people)
  Book { network }.with_entries(activity.read_pasted(sales, network).entries)
}

// In March these pay Ada ₦5,600, Emeka ₦3,200 and Chidi ₦2,200. In April they pay Ada ₦800 and
// Emeka ₦400.
pub const march_and_april = """
  5/3/2027,Ada,3000000,10000
  10/3/2027,Emeka,4000000,8000
  20/3/2027,Ada,1000000,4000
  6/4/2027,Ada,1000000,2000
  7/4/2027,Emeka,500000,1000
  """

pub const ikeja = "Chukwuemeka Nwachukwu Global Enterprises Ikeja"
pub const yaba = "Chukwuemeka Nwachukwu Global Enterprises Yaba"

pub fn renamed(book: Book, name: Str, to: Str) -> Book {
  json.decode<Book>(json.encode(book).replace("\"{name}\"", "\"{to}\""))
}

pub fn book_with_long_names() -> Book {
  sales = "1/3/2027,Ada,1234567890.12,6172839.45\n1/3/2027,Emeka,100000,1000"
  renamed(renamed(chidis_book(sales), "Ada", ikeja), "Emeka", yaba)
}

pub fn open_with(book: Book) -> BrowserTab {
  tab = open_blank_tab()
  tab.store(:local, "book", json.encode(book))
  tab.visit("/")
  tab
}

// Returns the names in the outline, each after a dash for every person above them.
pub fn outline(tab: BrowserTab) -> List<Text> {
  tab.texts(css(".outline .name")).map(name => {
    level = tab.attribute(css("[role=treeitem]", showing: name), "aria-level")?.to_int()
      else panic("a row has a level")
    "{"-".repeat(level - 1)}{name}"
  })
}

// Returns the lengths of a chart's bars, as they're written in their styles.
pub fn styles(tab: BrowserTab, selectors: [Text]) -> List<Text> {
  selectors.map(selector => tab.attribute(css(selector), "style") else "")
}

// Bayo has joined Sade on 12 March, the day of his only sale.
pub fn book_with_transfer() -> Book {
  Book { ..small_book(), network: moved(small_network(), bayo, sade, 12) }
}

pub fn row_of(name: Str) -> Text { css(".outline .name", text: name) }

pub fn transfer(tab: BrowserTab, name: Str, to: Str, day: Int) {
  tab.type("Day of the month", "{day}")
  tab.drag(row_of(name), row_of(to))
}

pub fn earnings(tab: BrowserTab) -> List<Text> { tab.texts(css("[data-person] .earned")) }

// Returns each row of a table, with a bar between its cells.
pub fn rows(tab: BrowserTab, table: Str) -> List<Text> {
  cells = tab.texts(css("{table} tbody td")).filter(cell => not cell.is_empty())
  cells.chunks(tab.count(css("{table} thead th"))).map(row => row.join(" | "))
}

// Opens Chidi's book at the statements for March 2027.
pub fn open_at_march(sales: Str) -> BrowserTab {
  tab = open_with(chidis_book(sales))
  tab.type("Transfers start on", "2027-03-15")
  tab.press("enter")
  tab.click("Statements")
  tab
}

// March is closed, and paid Ada ₦5,600, Emeka ₦3,200 and Chidi ₦2,200. April pays Ada ₦800.
pub fn open_at_april() -> BrowserTab {
  sales = """
    5/3/2027,Ada,3000000,10000
    10/3/2027,Emeka,4000000,8000
    20/3/2027,Ada,1000000,4000
    6/4/2027,Ada,1000000,2000
    """

  open_with(closing.close(chidis_book(sales), march(1).year_month()))
}

// Closes the month that's on screen, and returns what was asked.
pub fn close_month(tab: BrowserTab) -> ignorable Text {
  tab.click("Statements")
  tab.click(css(".pay-run header .primary"))
  asked = tab.texts(css("dialog[open]")).join("")
  tab.click("Close the month")
  asked
}

pub fn pay_run_summary(tab: BrowserTab) -> Text { tab.texts(css(".pay-run hgroup p")).join("") }

// Returns the rows of the pay run that have any sum but 0.
pub fn payments(tab: BrowserTab) -> List<Text> {
  tab.click("Statements")
  rows(tab, ".payments").filter(row => not row.ends_with(" | ₦0.00".repeat(5)))
}

pub fn download_lines(tab: BrowserTab, file: Str) -> List<Text> {
  tab.click("Statements")
  tab.click("Download")
  tab.click(file)
  (tab.downloads().last()?.text() else "").lines().map(line => copy line)
}

pub fn download_pay_run(tab: BrowserTab) -> List<Text> { download_lines(tab, "Pay run (CSV)") }

pub fn with_march_closed() -> BrowserTab {
  tab = open_with(closing.close(chidis_book(march_and_april), march(1).year_month()))
  tab.click("Previous month")
  tab
}

pub fn move_ada_to_dayo(tab: BrowserTab) {
  tab.click("Network")
  transfer(tab, "Ada", "Dayo", 16)
  tab.click("Confirm transfer")
}

// It's April's, if that move was made once March had closed.
pub const run_after_adas_move: List<Text> = [
  "Name,Earned,Corrections,Debt brought forward,Payment,Debt carried forward",
  "Chidi,0.00,-1200.00,0.00,0.00,1200.00",
  "Bayo,0.00,0.00,0.00,0.00,0.00",
  "Ada,800.00,0.00,0.00,800.00,0.00",
  "Dayo,0.00,1200.00,0.00,1200.00,0.00",
  "Emeka,400.00,0.00,0.00,400.00,0.00",
  "The company,1800.00,0.00,,,",
]

pub fn paste_rows(tab: BrowserTab, text: Str) {
  tab.click("Activity")
  tab.click("Paste activity")
  tab.type("Rows", text)
}

pub fn add_rows(tab: BrowserTab, text: Str) {
  paste_rows(tab, text)
  tab.click("Add to its saved rows")
  tab.click("Save activity")
}

pub fn paste_outline(tab: BrowserTab, text: Str) {
  tab.click(role(:tab, "Network"))
  tab.click("Paste an outline")
  tab.type("People", text)
}

pub fn problems(tab: BrowserTab) -> List<Text> { tab.texts(css(".problems li")) }

// Returns the question about closed months, and then who gains and loses.
pub fn asked(tab: BrowserTab) -> List<Text> { tab.texts(css(".correction :is(h2, li)")) }

pub fn find(tab: BrowserTab, name: Str) {
  tab.click(role(:tab, "Network"))
  tab.type("Find someone", name)
  tab.press("enter")
}

// The month is written as 2027-03, or is empty.
pub fn set_last_month(tab: BrowserTab, name: Str, month: Str) {
  find(tab, name)
  tab.click("Edit")
  tab.type("Last month", month)
  tab.click("Save")
}

pub fn open_backup(tab: BrowserTab, contents: [u8]) {
  tab.add_file("backup.json", "application/json", contents)
  tab.click("Your data")
  tab.type(css("dialog input[type=file]"), "backup.json")
}

// The page once wrote this backup of that April. An outline has made a partner called The company,
// with Femi and Gozie under it, and Emeka's last month is in the year 27.
pub const older_backup = `{"network":{"people":[[1,{"name":"Chidi","role":"partner","place":"","transfers":[]}],[2,{"name":"Bayo","role":"supervisor","place":"","first_supervisor":1,"transfers":[]}],[3,{"name":"Ada","role":"agent","place":"","first_supervisor":2,"transfers":[]}],[4,{"name":"Dayo","role":"supervisor","place":"","first_supervisor":1,"transfers":[]}],[5,{"name":"Emeka","role":"agent","place":"","first_supervisor":4,"transfers":[],"last_month":"0027-12"}],[6,{"name":"The company","role":"partner","place":"","transfers":[]}],[7,{"name":"Femi","role":"agent","place":"","first_supervisor":6,"transfers":[]}],[8,{"name":"Gozie","role":"agent","place":"","first_supervisor":6,"transfers":[]}]]},"entries":[{"date":"2027-03-05","agent":3,"amount":300000000,"fee":1000000},{"date":"2027-03-10","agent":5,"amount":400000000,"fee":800000},{"date":"2027-03-20","agent":3,"amount":100000000,"fee":400000},{"date":"2027-04-06","agent":3,"amount":100000000,"fee":200000},{"date":"2027-04-08","agent":7,"amount":300000000,"fee":1000000},{"date":"2027-04-08","agent":8,"amount":300000000,"fee":1000000}],"plans":{},"is_sample":false,"payroll":{"runs":[{"month":"2027-03","earnings":[[1,220000],[3,560000],[5,320000],[null,1100000]],"corrections":[],"debts":[]}]},"cleared":{}}`
