// The month's pay run, and what everyone earns in it as things stand. Each row opens that person's
// statement.
import browser
import fields
import icons { Icon }
import extra/data_table { DataTable }
import widgets/menus
import ../rules/company
import ../rules/person { Id, Role }
import ../state/desk
import ../state/preview
import ../text/downloads
import ../text/words
import ./parts { Face, Gain, RateChange, figure_column, with_plain_spaces }
import ./pay_run_card { PayRunCard, download_payments }
import ./statement_dialog

data Row {
  id: Id,
  name: Text,
  role: Role,
  place: Text,
  volume: Int,
  rate: Int,
  earned: Int,
  gain: Int,
}

Row is fields.Fields

live rows = preview.listed.map(id => {
  member = preview.network.person(id)
  Row {
    id,
    name: member.name,
    role: member.role,
    place: member.place,
    volume: preview.payout.volume(id),
    rate: preview.payout.rate(id),
    earned: preview.payout.earned(id),
    gain: preview.payout.earned(id) - desk.payout.earned(id),
  }
})

fn columns_for(is_preview: Bool) -> List<data_table.Column> {
  roles = Role.all.map(role => data_table.FilterOption { value: role.name, label: role.label })
  var columns: List<data_table.Column> = [
    data_table.column("name", "Name"),
    data_table.column("role", "Role", filter: true, options: roles),
    data_table.column("place", "Place"),
    figure_column("volume", "Branch volume"),
    figure_column("rate", "Rate"),
    figure_column("earned", "Earned"),
  ]

  if is_preview { columns.push(figure_column("gain", "Change")) }
  columns
}

pub view StatementsScreen() {
  var query = data_table.Query {}
  live columns = columns_for(preview.differs_from_saved)
  live table = data_table.table(
    @rows,
    row => "{row.id}",
    @columns,
    query: @query,
    default_sort: "-earned",
    on.query: @query = with_plain_spaces(value),
  )

  <PayRunCard/>
  <div class="card panel">
    <h2>"Earnings as they now stand"</h2>
    <DataTable
      table={@table}
      label="Statements"
      class="payees"
      empty={words.nobody_listed(desk.book.network)}
    >
      view cell(row, field) { <Cell row={row} field={field}/> }
      view buttons() {
        <button on.click={statement_dialog.open(payee: none)}>"{company.name}’s statement"</button>
        <menus.Menu>
          view label() { <Icon name={icons.download}/>"Download" }
          <menus.MenuItem
            on.click={download(
              "totals",
              downloads.totals(preview.network, desk.month, preview.payout),
            )}
          >
            "Everyone’s total (CSV)"
          </menus.MenuItem>
          <menus.MenuItem
            on.click={download("statements", downloads.statements(preview.network, preview.payout))}
          >
            "Every statement (CSV)"
          </menus.MenuItem>
          <menus.MenuItem disabled={preview.pay_run is none} on.click={download_payments()}>
            "Pay run (CSV)"
          </menus.MenuItem>
        </menus.Menu>
      }
    </DataTable>
  </div>
}

fn download(kind: Str, text: Str) {
  Files.download(File([text], "{kind}-{desk.month}{preview.file_suffix}.csv"))
}

view Cell(row: Row, field: Str) {
  member = preview.network.people.get(row.id) else return

  match field {
    "name" => <button
      class="plain row-link payee"
      aria-label="Statement for {row.name}"
      on.click={statement_dialog.open(payee: row.id)}
    >
      <Face member={member}/><span class="name">{row.name}</span>
    </button>
    "role" => "{row.role.label}"
    "place" => if row.place.is_empty() { "—" } else { "{row.place}" }
    "volume" => "{words.naira(row.volume)}"
    "rate" => <span>
      <RateChange before={desk.payout.rate(row.id)} after={preview.payout.rate(row.id)}/>
    </span>
    "earned" => <strong>{words.naira(row.earned)}</strong>
    else => <Gain kobo={row.gain}/>
  }
}
