// Chidi's people, at the standard rates, for tests of pastes, closed months and leavers. Pat's cast
// has another Ada and Bayo, with other ids and supervisors.
//
//     Chidi
//       Bayo
//         Ada
//       Dayo
//         Emeka
import test_tabs { BrowserTab }
import ../rules/book { Book }
import ../rules/closing
import ../text/activity
import ../text/pasted_outline
import ./builders { march, renamed }
import ./page { transfer }

pub const chidi = 1
pub const ada = 3
pub const dayo = 4
pub const emeka = 5

pub fn chidis_book(sales: Str) -> Book {
  nobody = book.empty.network
  people = pasted_outline.read_pasted("Chidi\n Bayo\n  Ada\n Dayo\n  Emeka", nobody).people
  network = nobody.with_people(people)
  Book { network }.with_entries(activity.read_pasted(sales, network).entries)
}

// In March these pay Ada ₦5,600, Emeka ₦3,200 and Chidi ₦2,200. In April they pay Ada ₦800.
pub const four_sales = """
  5/3/2027,Ada,3000000,10000
  10/3/2027,Emeka,4000000,8000
  20/3/2027,Ada,1000000,4000
  6/4/2027,Ada,1000000,2000
  """

// The fifth pays Emeka ₦400 in April.
pub const five_sales = "{four_sales}\n7/4/2027,Emeka,500000,1000"

pub fn march_closed(sales: Str) -> Book { closing.close(chidis_book(sales), march(1).year_month()) }

pub const ikeja = "Chukwuemeka Nwachukwu Global Enterprises Ikeja"
pub const yaba = "Chukwuemeka Nwachukwu Global Enterprises Yaba"

pub fn book_with_long_names() -> Book {
  sales = "1/3/2027,Ada,1234567890.12,6172839.45\n1/3/2027,Emeka,100000,1000"
  renamed(renamed(chidis_book(sales), "Ada", ikeja), "Emeka", yaba)
}

pub fn move_ada_to_dayo(tab: BrowserTab) {
  tab.click("Network")
  transfer(tab, "Ada", "Dayo", 16)
  tab.click("Confirm transfer")
}

// It's April's for the five sales, if that move was made once March had closed.
pub const run_after_adas_move: List<Text> = [
  "Name,Earned,Corrections,Debt brought forward,Payment,Debt carried forward",
  "Chidi,0.00,-1200.00,0.00,0.00,1200.00",
  "Bayo,0.00,0.00,0.00,0.00,0.00",
  "Ada,800.00,0.00,0.00,800.00,0.00",
  "Dayo,0.00,1200.00,0.00,1200.00,0.00",
  "Emeka,400.00,0.00,0.00,400.00,0.00",
  "The company,1800.00,0.00,,,",
]
