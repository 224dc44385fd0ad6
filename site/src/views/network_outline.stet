// The network as it stands on the chosen day, with each person's figures for the month.
import icons { Icon }
import time { Date }
import extra/tree_view
import extra/tree_view/movable
import extra/viewers/trees
import ../rules/comparison
import ../rules/listing
import ../rules/network { Move, Network }
import ../rules/person { Id }
import ../state/desk
import ../state/preview
import ../text/words
import ./parts { Face, Gain, RateChange }

fn outline_of(network: Network, day: Date, listed: [Id]) -> trees.Tree {
  trees.from_records(
    listing.in_outline(network, day, listed),
    id => trees.Item {
      id: "{id}",
      label: network.person(id).name,
      is_branch: network.person(id).role != :agent,
      starts_open: true,
    },
    id => network.person(id).supervisor_on(day).map(above => "{above}"),
  )
}

fn drop(move: movable.Move) {
  id = move.id.to_int() else panic("a row's id is a person's")
  preview.propose(Move { person: id, to: move.parent?.to_int() })
}

pub view NetworkOutline() {
  live outline = outline_of(preview.network, desk.day, preview.listed)
  live selected = desk.selected.map(id => "{id}")
  live tree = tree_view.tree(
    @outline,
    selected: @selected,
    selects_branches: true,
    on.select: desk.select(value.to_int()),
  )

  <section class="outline" aria-label="Outline">
    <div class="line heading" aria-hidden="true">
      <span>"Lines on {words.day(desk.day)}, figures for the month"</span>
      <span class="volume">"Branch volume"</span>
      <span class="rate">"Rate"</span>
      <span class="pay">"Earnings"</span>
    </div>
    <movable.Movable tree={@tree} label="Reporting lines" on.move={drop(value)}>
      view text(row) {
        if row.id.to_int() is some(id) { <PersonLine id={id}/> }
      }
    </movable.Movable>
    if preview.listed.is_empty() {
      <p class="empty">{words.nobody_listed(desk.book.network)}</p>
    }
  </section>
}

view PersonLine(id: Id) {
  member = preview.network.people.get(id) else return
  before = comparison.standing(desk.payout, id)
  after = comparison.standing(preview.payout, id)

  <span class="line" class.moving={preview.moves.any(move => move.person == id)} data-person={id}>
    <span class="who">
      <Face member={member}/>
      <span class="name">{member.name}</span>
      <small>{member.place}</small>
      for transfer in member.transfers
          if transfer.from.year_month() == desk.month
          key transfer.from {
        <span class="transfer">
          <Icon name={icons.arrow_right_left}/>
          <span><span class="sr-only">"transfer on "</span>{words.day(transfer.from)}</span>
        </span>
      }
    </span>
    <span class="volume">{words.short_naira(after.volume)}</span>
    <span class="rate"><RateChange before={before.rate} after={after.rate}/></span>
    <span class="pay">
      <span class="earned">{words.naira(after.earned)}</span>
      if after.earned != before.earned {
        <small><Gain kobo={after.earned - before.earned}/></small>
      }
    </span>
  </span>
}
