// The selected person: their month, how a fee of theirs is divided, and whom they report to.
import icons { Icon }
import time { Date }
import ../rules/company
import ../rules/money { kobo_per_naira }
import ../rules/network { Move, Network }
import ../rules/person { Id }
import ../rules/split
import ../state/desk
import ../state/preview
import ../text/search { Candidate }
import ../text/words
import ./ladder { Ladder }
import ./parts { Face, LastMonth, percent_of }
import ./person_dialog
import ./picker { Picker }
import ./statement_dialog

pub view PersonPanel(id: Id) {
  member = preview.network.people.get(id) else return

  <div class="panel person">
    <header>
      <Face member={member}/>
      <hgroup>
        <h2>{member.name}</h2>
        <p class="muted">{words.title(member)}</p>
        <LastMonth member={member}/>
      </hgroup>
      <button
        class="ghost icon small"
        aria-label="Close {member.name}"
        on.click={desk.select(none)}
      >
        <Icon name={icons.x}/>
      </button>
    </header>
    <dl class="figures">
      <div><dt>"Earnings"</dt><dd>{words.naira(preview.payout.earned(id))}</dd></div>
      <div><dt>"Branch volume"</dt><dd>{words.short_naira(preview.payout.volume(id))}</dd></div>
      <div><dt>"Rate"</dt><dd>{words.percent(preview.payout.rate(id))}</dd></div>
    </dl>
    <NextTier volume={preview.payout.volume(id)}/>
    <ExampleFee id={id}/>
    <Supervisors id={id}/>
    <div class="row">
      <button on.click={statement_dialog.open(payee: id)}>
        <Icon name={icons.receipt_text}/>"Statement"
      </button>
      <button class="ghost" on.click={person_dialog.open(id)}>
        <Icon name={icons.pencil}/>"Edit"
      </button>
    </div>
  </div>
}

view NextTier(volume: Int) {
  plan = preview.payout.plan

  <div class="next-tier">
    if plan.tiers.get(plan.level(volume) + 1) is some(next) {
      <span class="progress" aria-hidden="true">
        <span style.width="{percent_of(volume, next.from)}%"></span>
      </span>
      <small>
        "{words.naira(next.from - volume)} more volume would reach {words.percent(next.rate)}."
      </small>
    } else {
      <small>"This is the top tier."</small>
    }
  </div>
}

pub view ExampleFee(id: Id) {
  member = preview.network.people.get(id) else return
  line = preview.network.line(id, desk.day)

  <section>
    <h3>"If {member.name} takes a ₦100 fee on {words.day(desk.day)}"</h3>
    <Ladder
      network={preview.network}
      line={line}
      split={split.divide(100 * kobo_per_naira, line.map(it => preview.payout.rate(it)))}
    />
  </section>
}

// Nobody is offered their present supervisor, a kiosk agent, a leaver, or anyone in their own team.
fn new_supervisors(network: Network, id: Id, day: Date) -> List<Candidate> {
  current = (network.people.get(id) else return []).supervisor_on(day)
  leaders = network.leaders(day.year_month())
    .filter(it => it != current and not network.line(it, day).has(id))

  var offered = picker.candidates(network, leaders)
  if current is not none { offered.push(Candidate { id: none, name: company.name }) }
  offered
}

// This lists what's saved, since a transfer in the preview has its own place.
view Supervisors(id: Id) {
  saved_network = desk.book.network
  member = saved_network.people.get(id) else return

  <section>
    <h3>"Reports to"</h3>
    <ul class="history bare">
      <li>
        <span>
          if member.transfers.is_empty() { "On every date" } else { "At first" }
        </span>
        <strong>{words.supervisor(saved_network, member.first_supervisor)}</strong>
      </li>
      for transfer in member.transfers key transfer.from {
        <li>
          <span>"From {words.date(transfer.from)}"</span>
          <strong>{words.supervisor(saved_network, transfer.to)}</strong>
          <button
            class="link"
            aria-label="Cancel the transfer on {words.date(transfer.from)}"
            on.click={await cancel(id, transfer.from)}
          >
            "Cancel"
          </button>
        </li>
      }
    </ul>
    <Picker
      label="New supervisor"
      hint="Transfer on {words.day(desk.day)} to…"
      options={new_supervisors(preview.network, id, desk.day)}
      on.pick={preview.propose(Move { person: id, to: value.id })}
    />
  </section>
}

fn cancel(id: Id, from: Date) {
  done = "Canceled the transfer on {words.date(from)}."
  await desk.attempt(book => book.with_network(book.network.without_transfer(id, from)), done)
}
