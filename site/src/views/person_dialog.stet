// Adds someone, or corrects what's known of them.
import unicode
import widgets/dialog
import ../rules/company
import ../rules/directory { Directory }
import ../rules/person { Id, Person, Role }
import ../state/desk
import ../state/preview
import ../text/words

// Someone new has no id yet.
data Subject { id: Id?, member: Person }

var subject: Subject? = none

// A new agent joins the team of whoever is selected, or the next one up if its head has left.
pub fn open_new() {
  @subject = Subject {
    id: none,
    member: Person { name: "", role: :agent, first_supervisor: selected_leader() },
  }
}

fn selected_leader() -> Id? {
  id = try desk.selected
  saved_network = desk.book.network
  line = saved_network.line(id, desk.day)
  heads = if saved_network.person(id).role == :agent { line[1..] } else { line[..] }
  heads.first_where(head => not saved_network.has_left_before(head, desk.month))
}

pub fn open(id: Id) {
  @subject = Subject { id, member: desk.book.network.person(id) }
}

pub view PersonDialog() {
  if @subject is some(it) {
    <dialog.Dialog aria-label="Person" on.close={@subject = none}>
      <PersonForm id={it.id} member={it.member}/>
    </dialog.Dialog>
  }
}

view PersonForm(id: Id?, member: Person) {
  var name = member.name
  var role = member.role
  var place = member.place
  var supervisor = member.first_supervisor
  var last_month = member.last_month
  var problem: Text? = none

  live saved_network = desk.book.network

  // A correction reaches past months, so it may name someone who has left since.
  live candidates = if id is none {
    @saved_network.working(desk.month)
  } else {
    @saved_network.people.keys()
  }

  live supervisors = @candidates.filter(
    it => it != id and (@saved_network.person(it).role != :agent or it == member.first_supervisor)
  )

  // The fields keep what they opened with, so they'd write over what another tab has done since.
  live is_stale = id is some(known)
    and @saved_network.people.get(known) is some(now)
    and Person { ..now, transfers: [] } != Person { ..member, transfers: [] }

  fn save() {
    if @is_stale { return }

    details = Person {
      name: unicode.trim(@name),
      role: @role,
      place: @place.trim(),
      first_supervisor: @supervisor,
      last_month: @last_month,
    }

    edited = id
    is_saved = await desk.change(
      book => book.with_network(book.network.with_details(edited, details))
    ) catch reason {
      @problem = words.refusal(reason)
      return
    }

    if not is_saved { return }

    found = Directory(desk.book.network.people).find(details.name)
    desk.select(if found is :one(owner) { some(owner) } else { none })
    @subject = none
  }

  fn remove(known: Id) {
    if @is_stale { return }

    is_removed = await desk.change(book => book.without_person(known)) catch reason {
      @problem = words.refusal(reason)
      return
    }

    if not is_removed { return }

    preview.forget(known)
    @subject = none
  }

  <form class="panel" on.submit={await save()}>
    <h2>
      if id is none { "Add a person" } else { "Edit {member.name}" }
    </h2>
    <label>
      "Name"
      <input aria-label="Name" autofocus value={edit @name}/>
      <small>"Write it as it will be in pasted activity."</small>
    </label>
    <label>
      "Role"
      <select value={edit @role}>
        for choice in Role.all { <option value={choice.name}>{choice.label}</option> }
      </select>
    </label>
    <label>"Place" <input value={edit @place}/></label>
    <label>
      "First supervisor"
      <select aria-label="First supervisor" value={edit @supervisor}>
        <option value="">{company.name}</option>
        for choice in @supervisors key choice {
          <option value="{choice}">{@saved_network.person(choice).name}</option>
        }
      </select>
      if id is not none {
        <small>
          "This corrects past months too. To move someone from a date, drag them instead."
        </small>
      }
    </label>
    <label>
      "Last month"
      <input type="month" aria-label="Last month" max="9999-12" value={edit @last_month}/>
      <small>
        "If they’ve left, give the month they last worked. Later ones leave out their empty rows."
      </small>
    </label>
    if @is_stale {
      <p class="alert danger" role="alert">
        "These details have been changed in another tab. Cancel, and edit them again."
      </p>
    } else if @problem is some(message) {
      <p class="alert danger" role="alert">{message}</p>
    }
    <footer class="row">
      if id is some(known) {
        <button type="button" class="ghost danger" on.click={await remove(known)}>"Remove"</button>
      }
      <button type="button" class="end" on.click={@subject = none}>"Cancel"</button>
      <button class="primary" disabled={unicode.trim(@name).is_empty()}>"Save"</button>
    </footer>
  </form>
}
