// Who gains and who loses between two payouts of one month.
import icons { Icon }
import time { YearMonth }
import ../rules/company
import ../rules/comparison
import ../rules/listing
import ../rules/network { Network }
import ../rules/payout { Payout }
import ../text/words
import ./parts { Face, Gain, RateChange, percent_of }

pub view Effects(network: Network, month: YearMonth, before: Payout, after: Payout) {
  live listed = listing.in_comparison(network, month, before, after)
  live changes = comparison.changes(@listed, before, after)
  live company_gain = after.company - before.company
  live gains = @changes.map(change => change.gain()) + [@company_gain]
  live largest = @gains.map(gain => gain.abs()).max() else 0
  live gained = @gains.sum(gain => max(gain, 0))
  live lost = @gains.sum(gain => max(-gain, 0))

  if @changes.is_empty() {
    <p class="muted">"Nobody’s rate or earnings change this month."</p>
    return
  }

  <ul class="effects bare">
    for change in @changes {
      member = network.person(change.person)
      <li>
        <Face member={member}/>
        <span class="name">{member.name}</span>
        <Gain kobo={change.gain()}/>
        <span class="why"><RateChange before={change.before.rate} after={change.after.rate}/></span>
        <Swing kobo={change.gain()} largest={@largest}/>
        if change.before.volume != change.after.volume {
          <small class="volumes">
            "Branch volume {words.short_naira(change.before.volume)} → {words.short_naira(change.after.volume)}"
          </small>
        }
      </li>
    }
    <li>
      <span class="company" aria-hidden="true"><Icon name={icons.landmark}/></span>
      <span class="name">{company.name}</span>
      <Gain kobo={@company_gain}/>
      <span class="why"><small>"keeps {words.naira(after.company)}"</small></span>
      <Swing kobo={@company_gain} largest={@largest}/>
    </li>
  </ul>
  <p class="balance">"{words.naira(@gained)} gained, {words.naira(@lost)} lost."</p>
}

// A bar that runs right from the middle for a gain, and left for a loss.
view Swing(kobo: Int, largest: Int) {
  <span class="swing" aria-hidden="true">
    <span
      class={if kobo < 0 { "down" } else { "up" }}
      style.width="{percent_of(kobo.abs(), 2 * largest)}%"
    ></span>
  </span>
}
