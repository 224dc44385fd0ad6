// The network as it stands on the chosen day, with each person's figures for the month.
import time { Date }
import extra/tree_view
import extra/tree_view/movable
import extra/viewers/trees
import ../rules/network { Network }
import ../rules/person { Id }
import ../state/desk
import ../text/words
import ./parts { Face, RateBadge }

fn outline_of(network: Network, day: Date) -> trees.Tree {
  trees.from_records(
    network.people.keys(),
    id => trees.Item {
      id: "{id}",
      label: network.person(id).name,
      is_branch: network.person(id).role != :agent,
      starts_open: true,
    },
    id => network.person(id).supervisor_on(day).map(above => "{above}"),
  )
}

pub view Outline() {
  live outline = outline_of(desk.ledger.network, desk.day)
  live selected = desk.selected.map(id => "{id}")
  live tree = tree_view.tree(
    @outline,
    selected: @selected,
    selects_branches: true,
    on.select: desk.select(value.to_int()),
  )

  <section class="outline" aria-label="Outline">
    <div class="line heading" aria-hidden="true">
      <span>"The line on {words.day(desk.day)}"</span>
      <span class="volume">"Branch volume"</span>
      <span class="rate">"Rate"</span>
      <span class="earned">"Month’s earnings"</span>
    </div>
    <movable.Movable tree={@tree} label="Reporting lines">
      view text(row) {
        if row.id.to_int() is some(id) { <PersonLine id={id}/> }
      }
    </movable.Movable>
  </section>
}

view PersonLine(id: Id) {
  member = desk.ledger.network.people.get(id) else return

  <span class="line" data-person={id}>
    <span class="who">
      <Face member={member}/>
      <span class="name">{member.name}</span>
      <small>{member.place}</small>
    </span>
    <span class="volume">{words.short_naira(desk.payout.volume(id))}</span>
    <span class="rate"><RateBadge rate={desk.payout.rate(id)}/></span>
    <span class="earned">{words.naira(desk.payout.earned(id))}</span>
  </span>
}
