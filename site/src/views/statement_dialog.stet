// A statement to read or print. While there's a preview, it shows that and says so.
import fields
import icons { Icon }
import locale
import time { Date, YearMonth }
import extra/data_table
import widgets/dialog
import ../rules/company
import ../rules/money { Rate, whole }
import ../rules/network { Network }
import ../rules/person { Id, Person }
import ../rules/statement { Item }
import ../state/desk
import ../state/preview
import ../text/words
import ./parts { Gain, LastMonth }
import ./payslip { Payslip }
import ./summary { ClosedMark }

var is_open = false
var shown_payee: Id? = none

// A payee of none is the company.
pub fn open(payee: Id?) { (@is_open, @shown_payee) = (true, payee) }

pub view StatementDialog() {
  if not @is_open { return }

  <dialog.Dialog class="statement" aria-label="Statement" on.close={@is_open = false}>
    <div class="panel" tabindex="-1" autofocus>
      <h3>"Commission statement, {words.month(desk.month)}"<ClosedMark/></h3>
      if @shown_payee is some(id) { <PersonStatement id={id}/> } else { <CompanyStatement/> }
      <p class="muted">
        "Each fee is divided in whole kobo, so what’s earned can be a little off the exact percentage."
      </p>
      <footer class="row">
        <button class="end" on.click={Window.print()}><Icon name={icons.printer}/>"Print"</button>
        <button class="primary" on.click={@is_open = false}>"Close"</button>
      </footer>
    </div>
  </dialog.Dialog>
}

view PersonStatement(id: Id) {
  member = preview.network.people.get(id) else return
  paid = preview.payout

  <hgroup>
    <h2>{member.name}</h2>
    <p class="muted">"{words.title(member)}. {reporting(preview.network, member, desk.month)}"</p>
    <LastMonth member={member}/>
  </hgroup>
  <PreviewNotice saved={desk.payout.earned(id)} shown={paid.earned(id)}/>
  <dl class="figures">
    <div><dt>"Branch volume"</dt><dd>{words.naira(paid.volume(id))}</dd></div>
    <div><dt>"Rate"</dt><dd>{words.percent(paid.rate(id))}</dd></div>
    <div class="due"><dt>"Earned"</dt><dd>{words.naira(paid.earned(id))}</dd></div>
  </dl>
  <Payslip payee={id}/>
  <Items items={statement.for_person(paid, id)} rate={paid.rate(id)} owner={id}/>
}

view CompanyStatement() {
  paid = preview.payout

  <h2>{company.name}</h2>
  <PreviewNotice saved={desk.payout.company} shown={paid.company}/>
  <dl class="figures">
    <div><dt>"Fees"</dt><dd>{words.naira(paid.fees())}</dd></div>
    <div><dt>"Paid to the network"</dt><dd>{words.naira(paid.earnings.values().sum())}</dd></div>
    <div class="due"><dt>"Kept"</dt><dd>{words.naira(paid.company)}</dd></div>
  </dl>
  <Payslip payee={none}/>
  <Items items={statement.for_company(paid)} rate={whole} owner={none}/>
}

view PreviewNotice(saved: Int, shown: Int) {
  if not preview.differs_from_saved { return }

  <p class="alert warning">
    <span>
      "This includes a preview that isn’t saved. Without it, the total is {words.naira(saved)}, so the change is "
      <Gain kobo={shown - saved}/> "."
    </span>
  </p>
}

fn reporting(network: Network, member: Person, month: YearMonth) -> Text {
  stints = statement.stints(member, month)
  if stints is [only] {
    return "Reports to {words.supervisor(network, only.supervisor)}."
  }

  parts =
    stints.map(it => "{words.supervisor(network, it.supervisor)} ({words.days(it.first, it.last)})")
  "Reports to {locale.list(parts)}."
}

data Row {
  source: Text,
  first: Date,
  last: Date,
  volume: Int,
  fees: Int,
  paid_below: Int,
  earned: Int,
}

Row is fields.Fields

view Items(items: List<Item>, rate: Rate, owner: Id?) {
  live rows = items.map(item => Row {
    source: if item.agent == owner {
      "Own activity"
    } else {
      preview.network.person(item.agent).name
    },
    first: item.first,
    last: item.last,
    volume: item.volume,
    fees: item.fees,
    paid_below: item.paid_below,
    earned: item.earned,
  })

  live columns = [
    data_table.column("source", "From", width: 240, cell_class: "wraps"),
    data_table.column("first", "Dates", width: 105),
    data_table.column("volume", "Volume", numeric: true),
    data_table.column("fees", "Fees", numeric: true),
    data_table.column(
      "paid_below",
      "Share",
      sortable: false,
      width: 235,
      numeric: true,
      cell_class: "wraps",
    ),
    data_table.column("earned", "Earned", numeric: true),
  ]
  live table = data_table.table(
    @rows,
    row => "{row.source} {row.paid_below}",
    @columns,
    default_sort: "-earned",
    is_paged: false,
  )

  <data_table.Table
    table={@table}
    label="Items"
    class="items"
    empty={
      if desk.is_cleared {
        "This month’s items were cleared."
      } else {
        "No activity was credited this month."
      }
    }
  >
    view cell(row, field) {
      match field {
        "source" => "{row.source}"
        "first" => "{words.days(row.first, row.last)}"
        "volume" => "{words.naira(row.volume)}"
        "fees" => "{words.naira(row.fees)}"
        "paid_below" => "{words.gap(rate, row.paid_below)}"
        else => <strong>{words.naira(row.earned)}</strong>
      }
    }
  </data_table.Table>
}
