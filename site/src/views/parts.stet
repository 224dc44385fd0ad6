// Small pieces that several views share.
import avatar { Avatar }
import extra/data_table
import ../rules/money { Rate }
import ../rules/person { Person }
import ../rules/spelling
import ../text/cells { Problem }
import ../text/words

// The style sheet colors a face by its role.
pub view Face(member: Person) {
  <Avatar name={member.name} class="face" data-role={member.role} aria-hidden="true"/>
}

pub view LastMonth(member: Person) {
  if member.last_month is some(month) {
    <p class="muted last-month">"Last month: {words.month(month)}"</p>
  }
}

// A higher rate has a deeper color.
pub view RateBadge(rate: Rate) {
  <span class="rate-badge" style.--rate={rate}>{words.percent(rate)}</span>
}

pub view RateChange(before: Rate, after: Rate) {
  if before != after { <small class="old-rate">"{words.percent(before)} → "</small> }
  <RateBadge rate={after}/>
}

pub view Gain(kobo: Int) {
  <span class="gain" class.unchanged={kobo == 0} class.success={kobo > 0} class.danger={kobo < 0}>
    {words.gain(kobo)}
  </span>
}

const most_problems = 6

pub view Problems(problems: List<Problem>) {
  if problems.is_empty() { return }

  <div class="problems" role="alert">
    <strong>"{problems.size.with_noun("line needs", "lines need")} mending first."</strong>
    <ul class="bare">
      for problem in problems[..min(problems.size, most_problems)] {
        <li>"Line {problem.line}: {problem.message}"</li>
      }
      if problems.size > most_problems { <li>"And {problems.size - most_problems} more."</li> }
    </ul>
  </div>
}

// A table's search leaves these out, since it would see kobo where people see naira.
pub fn figure_column(field: Str, label: Str) -> data_table.Column {
  data_table.column(field, label, numeric: true, searchable: false)
}

// A table's search divides words at only some kinds of space.
pub fn with_plain_spaces(query: data_table.Query) -> data_table.Query {
  data_table.Query { ..query, search: spelling.plain_spaces(query.search) }
}

// Returns a length for a chart, as a percentage of its room.
pub fn percent_of(part: Int, all: Int) -> F64 {
  if all == 0 { 0.0 } else { (10_000.0 * F64(part) / F64(all)).round() / 100.0 }
}
