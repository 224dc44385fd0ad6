// Why a change to the book isn't made. `words.refusal` says each of these to the user.
import time { Date, YearMonth }

pub type Refusal =
  | name_taken(Text)
  | company_name
  | early_last_month
  | unknown_person
  | loop_on(Date)
  | has_team(Text)
  | has_activity(Text)
  | has_pay(Text)
  | no_choice
  | month_cleared
  | out_of_turn(YearMonth)
  | book_changed
