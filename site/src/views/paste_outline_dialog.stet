// Adds many people at once, from an indented list.
import locale
import unicode
import widgets/dialog
import ../rules/lines { People }
import ../rules/person { Role }
import ../state/desk
import ../text/pasted_outline
import ./parts { Problems }

var is_open = false
var pasted = ""

pub fn open() { @is_open = true }

const example = """
  Folake Adeyemi, South West
    Tunde Bakare, Ikeja
      Emeka Obi, Computer Village
      Bisi Ojo, Agege
  """

pub view PasteOutlineDialog() {
  if @is_open {
    <dialog.Dialog
      class="wide-dialog"
      aria-label="Add people from an outline"
      on.close={@is_open = false}
    >
      <OutlineForm/>
    </dialog.Dialog>
  }
}

view OutlineForm() {
  live reading = pasted_outline.read_pasted(@pasted, desk.book.network)
  live is_ready = @reading.problems.is_empty() and not @reading.people.is_empty()

  <form class="panel" on.submit={if @is_ready { await save(@reading.people) }}>
    <h2>"Paste an outline"</h2>
    <p class="muted">
      "Put each person on a line, indented under their supervisor, with their place after a comma. To add to a team, begin with its supervisor’s name."
    </p>
    <textarea
      class="pasted"
      aria-label="People"
      autofocus
      spellcheck="false"
      wrap="off"
      placeholder={example}
      value={edit @pasted}
    ></textarea>
    if @is_ready {
      <p class="adds">"This adds {count_by_role(@reading.people)}."</p>
    }
    <Problems problems={@reading.problems}/>
    <footer class="row">
      <button type="button" class="end" on.click={@is_open = false}>"Cancel"</button>
      <button class="primary" disabled={not @is_ready}>"Add them"</button>
    </footer>
  </form>
}

fn count_by_role(people: People) -> Text {
  locale.list(Role.all.reversed().filter_map(role => {
    count = people.count((_, member) => member.role == role)
    if count == 0 {
      none
    } else {
      some(unicode.lower(count.with_noun(role.label, role.plural)))
    }
  }))
}

fn save(added: People) {
  is_saved = await desk.attempt(
    book => book.with_network(book.network.with_people(added)),
    "Added them to the network.",
  )
  if is_saved { (@pasted, @is_open) = ("", false) }
}
