// Saves pasted activity, doing to each of its months what was chosen for it.
import time { YearMonth }
import ./book { Book, months_of, rows_in }
import ./payout { Entry }
import ./refusal { Refusal }

pub type Choice = replace | add | leave_alone
pub type Choices = Map<YearMonth, Choice>

// An empty month needs no choice. A cleared one can only be left alone, and that has to be chosen.
pub table MonthState | options: List<Choice> {
  empty              | []
  has_rows           | [:replace, :add, :leave_alone]
  cleared            | [:leave_alone]
}

pub fn state_of(book: Book, month: YearMonth) -> MonthState {
  if book.cleared.has(month) { return :cleared }
  if book.entries.any(entry => entry.date.year_month() == month) { :has_rows } else { :empty }
}

// Returns none until one of the month's options has been chosen. A choice that was made before the
// month was emptied no longer counts.
pub fn choice_for(book: Book, month: YearMonth, choices: Choices) -> Choice? {
  claim result
    == if book.cleared.has(month) {
      if choices.get(month) == some(:leave_alone) { some(Choice.leave_alone) } else { none }
    } else if rows_in(book.entries, month).is_empty() {
      some(Choice.add)
    } else {
      choices.get(month)
    }

  state = state_of(book, month)
  if state == :empty { return :add }

  chosen = try choices.get(month)
  if state.options.has(chosen) { chosen } else { none }
}

pub fn rows_to_save(book: Book, pasted: [Entry], choices: Choices) -> List<Entry> {
  claim result == pasted.filter(
    entry => choice_for(book, entry.date.year_month(), choices) != some(:leave_alone)
  )
  claim every month: YearMonth {
    rows_in(result, month)
      == if choice_for(book, month, choices) == some(:leave_alone) {
        []
      } else {
        rows_in(pasted, month)
      }
  }

  left = months_of(pasted).filter(month => choice_for(book, month, choices) == some(:leave_alone))
  prove every entry in pasted {
    month = entry.date.year_month()
    left.has(month) == (choice_for(book, month, choices) == some(:leave_alone))
  }

  pasted.filter(entry => not left.has(entry.date.year_month()))
}

pub fn apply(book: Book, pasted: [Entry], choices: Choices) -> Book {
  spec is_decided = every entry in pasted {
    choice_for(book, entry.date.year_month(), choices) is not none
  }

  spec are_known = every entry in rows_to_save(book, pasted, choices) {
    book.network.people.has(entry.agent)
  }

  claim succeeds == (is_decided and are_known)
  claim if succeeds { identical(result, Book { ..book, entries: result.entries }) }

  // A month that it has no rows for is left with just the rows that it had, whatever was chosen.
  claim if succeeds {
    every month: YearMonth {
      (had, added) = (rows_in(book.entries, month), rows_in(pasted, month))
      is_permutation(rows_in(result.entries, month), match choice_for(book, month, choices) {
        some(:replace) if not added.is_empty() => added
        some(:add) => had + added
        else => had
      })
    }
  }

  months = months_of(pasted)
  if months.any(month => choice_for(book, month, choices) is none) { fail Refusal.no_choice }

  replaced = months.filter(month => choice_for(book, month, choices) == some(:replace))
  prove every month: YearMonth {
    replaced.has(month)
      == (choice_for(book, month, choices) == some(:replace)
        and not rows_in(pasted, month).is_empty())
  }

  book.without_months(replaced).with_entries(rows_to_save(book, pasted, choices))
}
