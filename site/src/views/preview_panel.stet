// The transfers that are being tried out, what they'd do, and the buttons that settle it.
import icons { Icon }
import locale
import ../rules/book { months_of }
import ../rules/network { Move }
import ../state/desk
import ../state/preview
import ../state/screens
import ../text/words
import ./effects { Effects }

pub view PreviewPanel() {
  live later_months = months_of(desk.book.entries).filter(month => month > desk.month)

  <div class="panel preview">
    <div>
      <h3>"Preview, not saved"</h3>
      <div class="date">
        <h2>"From {words.date(desk.day)}"</h2>
        <button class="ghost icon small" aria-label="A day earlier" on.click={desk.step_day(-1)}>
          <Icon name={icons.chevron_left}/>
        </button>
        <button class="ghost icon small" aria-label="A day later" on.click={desk.step_day(1)}>
          <Icon name={icons.chevron_right}/>
        </button>
      </div>
    </div>
    <ul class="moves bare">
      for move in preview.moves key move.person { <ProposedMove move={move}/> }
    </ul>
    <div class="row">
      <button
        class="primary"
        disabled={not preview.differs_from_saved}
        on.click={await preview.confirm()}
      >
        if preview.moves.size == 1 { "Confirm transfer" } else { "Confirm transfers" }
      </button>
      <button on.click={preview.discard()}>"Discard"</button>
    </div>
    if preview.refusal is some(reason) {
      <p class="alert danger" role="alert">
        "{words.refusal(reason)} Choose another date or supervisor."
      </p>
    } else {
      <section>
        <h3>"Who gains and who loses in {words.month(desk.month)}"</h3>
        <Effects
          network={preview.network}
          month={desk.month}
          before={desk.payout}
          after={preview.payout}
        />
      </section>
      if not @later_months.is_empty() {
        <p class="alert warning">
          "This may also change {locale.list(@later_months.map(words.month))}, which these figures leave out."
        </p>
      }
    }
    <p class="muted">"Slide along the month to try another date, or drag more people."</p>
  </div>
}

// The other screens show the preview's figures too, so they say that it's there.
pub view PreviewBanner() {
  <div class="banner">
    <span>
      if preview.differs_from_saved {
        "You’re previewing {preview.moves.size.with_noun("transfer", "transfers")} from {words.date(desk.day)}. Nothing is saved yet."
      } else {
        why = if preview.refusal is none { "changes nothing" } else { "can’t be made" }
        "These are the saved figures, since the preview from {words.date(desk.day)} {why}."
      }
    </span>
    <button class="small end" on.click={screens.show(:network)}>"Review"</button>
    <button class="small ghost" on.click={preview.discard()}>"Discard"</button>
  </div>
}

view ProposedMove(move: Move) {
  saved_network = desk.book.network
  member = saved_network.people.get(move.person) else return
  current = member.supervisor_on(desk.day)

  <li>
    <p>
      <strong>{member.name}</strong>
      if current == move.to {
        " already reports to {words.supervisor(saved_network, current)} on this date."
      } else {
        " leaves {words.supervisor(saved_network, current)} for "
        <strong>{words.supervisor(saved_network, move.to)}</strong>
        if member.transfers.first_where(it => it.from > desk.day) is some(next) {
          ", until the transfer on {words.date(next.from)}"
        }
        "."
      }
    </p>
    <button
      class="ghost icon small"
      aria-label="Leave {member.name} in place"
      on.click={preview.withdraw(move.person)}
    >
      <Icon name={icons.x}/>
    </button>
  </li>
}
