// Each way of changing the book, for tests that have to try them all.
import test_tabs { BrowserTab, role }
import ../rules/book { Book }
import ../rules/network { Move }
import ./builders { march }
import ./chidis_cast { ada, chidis_book, dayo, five_sales }
import ./page { open_form, paste_outline, paste_rows, row_of, transfer }

// `button` saves the edit. A correction asks about earnings, once March is closed.
pub table Edit     | button: Str                          | is_correction: Bool {
  transfer         | "Confirm transfer"                   | true
  cancel_transfer  | "Cancel the transfer on 16 Mar 2027" | true
  rates            | "Save rates"                         | true
  replace_march    | "Save activity"                      | true
  paste_february   | "Save activity"                      | true
  remove_row       | "Remove this row"                    | true
  first_supervisor | "Save"                               | true
  place            | "Save"                               | false
  add_outline      | "Add them"                           | false
  clear_month      | "Clear the month"                    | false
}

// It's Chidi's cast, and Ada has joined Dayo on 16 March, so there's a transfer to cancel.
pub fn book_to_edit() -> Book {
  chidis_book(five_sales).with_moves([Move { person: ada, to: dayo }], march(16))
}

// Does all but press the edit's button. The tab has that book, and is on Network for March.
pub fn prepare(tab: BrowserTab, kind: Edit) {
  match kind {
    :transfer => transfer(tab, "Emeka", "Bayo", 9)
    :cancel_transfer => tab.click(row_of("Ada"))
    :rates => {
      tab.click(role(:tab, "Rates"))
      tab.type("Rate for tier 1", "45")
    }
    :replace_march => {
      paste_rows(tab, "2/3/2027,Ada,1000,10")
      tab.click("Replace its saved rows")
    }
    :paste_february => paste_rows(tab, "1/2/2027,Ada,1000,10")
    :remove_row => {
      tab.click("Activity")
      tab.click("Fee of Ada on 20 Mar")
    }
    :first_supervisor => {
      open_form(tab, "Ada")
      tab.type("First supervisor", "Dayo")
    }
    :place => {
      open_form(tab, "Ada")
      tab.type("Place", "Kano")
    }
    :add_outline => paste_outline(tab, "Dayo\n  Obi")
    :clear_month => tab.click("Activity")
  }
}
