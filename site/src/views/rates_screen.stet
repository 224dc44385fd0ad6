// The tiers, who is in each, and what changing them would do to this month.
import icons { Icon }
import time { YearMonth }
import ../rules/listing
import ../rules/payout { Payout }
import ../rules/trial
import ../state/desk
import ../state/preview
import ../text/tiers { Typed }
import ../text/words
import ./effects { Effects }
import ./parts { Face }

// This is none until something is typed. It lasts while other screens and months are looked at.
var draft: List<Typed>? = none

// A cleared month keeps the tiers that it had, but these still hold for the months after it.
live in_force = desk.book.plan_for(desk.month)

live rows = @draft else tiers.as_typed(@in_force)
live reading = tiers.read_typed(@rows)

fn change_rows(revise: fn(edit List<Typed>)) {
  var revised = copy @rows
  revise(edit revised)
  @draft = revised
}

fn save() {
  :valid(new_plan) = copy @reading else return
  from = desk.month
  if await desk.attempt(
    book => book.with_plan(from, new_plan),
    "Saved the rates from {words.month(from)}.",
  ) {
    @draft = none
  }
}

pub view RatesScreen() {
  live tried: Payout? = if @reading is :valid(typed) and typed != @in_force {
    trial.of_plan(desk.book, preview.network, desk.month, typed)
  } else {
    none
  }

  <div class="rates">
    <div class="card panel">
      <h2>"Who is in each tier"</h2>
      <Staircase paid={@tried else preview.payout}/>
    </div>
    <div class="card panel">
      <TierForm is_changed={@tried is not none}/>
      if @tried is some(after) {
        <section>
          <h3>"Who gains and who loses in {words.month(desk.month)}"</h3>
          <Effects
            network={preview.network}
            month={desk.month}
            before={preview.payout}
            after={after}
          />
        </section>
      }
    </div>
  </div>
}

view TierForm(is_changed: Bool) {
  <form class="tiers" on.submit={if is_changed { await save() }}>
    <h2>"Rates"</h2>
    <p class="muted">
      "{reach(desk.book.next_plan_after(desk.month))} A rate is a share of the fee, and applies to the whole month."
      if desk.is_cleared {
        " This month was cleared, so its own figures stay as they are."
      }
    </p>
    <div class="tier muted" aria-hidden="true">
      <small>"Branch volume from"</small><small>"Rate"</small>
    </div>
    for at, row in @rows key at { <TierFields at={at} row={row}/> }
    if @reading is :invalid(message) { <p class="alert danger" role="alert">{message}</p> }
    <div class="row">
      <button type="button" class="ghost" on.click={change_rows(it => it.push(Typed {}))}>
        <Icon name={icons.plus}/>"Add a tier"
      </button>
      <button type="button" class="end" disabled={@draft is none} on.click={@draft = none}>
        "Reset"
      </button>
      <button class="primary" disabled={not is_changed}>"Save rates"</button>
    </div>
  </form>
}

fn reach(next: YearMonth?) -> Text {
  until = if next is some(month) { "until the rates for {words.month(month)}" } else { "onward" }
  "A change holds from {words.month(desk.month)} {until}."
}

view TierFields(at: Int, row: Typed) {
  <div class="tier">
    <span class="input">
      <span>"₦"</span>
      <input
        aria-label="Volume for tier {at + 1}"
        inputmode="decimal"
        disabled={at == 0}
        value={row.from}
        on.input={change_rows(it => it[at].from = copy value)}
      />
    </span>
    <span class="input">
      <input
        aria-label="Rate for tier {at + 1}"
        inputmode="decimal"
        value={row.rate}
        on.input={change_rows(it => it[at].rate = copy value)}
      />
      <span>"%"</span>
    </span>
    if at > 0 {
      <button
        type="button"
        class="ghost icon"
        aria-label="Remove tier {at + 1}"
        on.click={change_rows(it => _ = it.remove(at))}
      >
        <Icon name={icons.x}/>
      </button>
    }
  </div>
}

const most_faces = 24

view Staircase(paid: Payout) {
  live listed = listing.in_totals(preview.network, desk.month, paid)

  <ol class="staircase bare">
    for level, tier in paid.plan.tiers key level {
      members = @listed.filter(id => paid.plan.level(paid.volume(id)) == level)
      <li style.--rate={tier.rate}>
        <div class="faces">
          for id in members[..min(members.size, most_faces)] key id {
            member = preview.network.person(id)
            <span data-tip="{member.name}, {words.short_naira(paid.volume(id))}">
              <Face member={member}/>
            </span>
          }
        </div>
        <div class="step">
          <strong>{words.percent(tier.rate)}</strong>
          <span>"from {words.short_naira(tier.from)}"</span>
          <small>{members.size.with_noun("person", "people")}</small>
        </div>
      </li>
    }
  </ol>
}
