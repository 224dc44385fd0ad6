// What the side panel says while nobody is selected.
import icons { Icon }
import ../rules/company
import ../sample
import ../state/desk
import ../state/preview
import ./person_panel { ExampleFee }

pub view Welcome() {
  live working = desk.book.network.working(desk.month)
  live example = @working.max_by(id => desk.book.network.line(id, desk.day).size)

  <div class="panel welcome">
    <h2>"Who gains from a transfer?"</h2>
    <p>
      "Choose a date, then drag an agent to a new supervisor. You’ll see every rate and payment that changes before anything is saved."
    </p>
    if desk.book.is_sample { <Suggestion/> }
    if @example is some(id) { <ExampleFee id={id}/> }
    <p class="muted">
      "A branch’s volume for the month sets its head’s rate. Each supervisor earns the gap between that and the highest rate below them, and {company.name_in_sentence} keeps the rest."
    </p>
  </div>
}

view Suggestion() {
  move = sample.suggested_move
  member = desk.book.network.people.get(move.person) else return
  leader = desk.book.network.people.get(move.to else return) else return

  if member.supervisor_on(desk.day) == move.to { return }
  if member.has_left_before(desk.month) or leader.has_left_before(desk.month) { return }

  <button class="primary" on.click={preview.propose(move)}>
    <Icon name={icons.arrow_right_left}/>"Try moving {member.name} to {leader.name}"
  </button>
}
