// A field that finds someone by a part of their name or place.
import widgets/combobox
import ../rules/network { Network }
import ../rules/person { Id }
import ../text/search { Candidate }

pub fn candidates(network: Network, ids: [Id]) -> List<Candidate> {
  ids.map(id => Candidate { id, name: network.person(id).name, detail: network.person(id).place })
}

pub view Picker(label: Str, hint: Str, options: List<Candidate>, on.pick: Candidate) {
  var typed = ""
  live shown = search.offered(options, @typed)

  fn pick(candidate: Candidate) {
    @typed = ""
    on.pick(candidate)
  }

  <combobox.Combobox
    aria-label={label}
    placeholder={hint}
    mode={:auto_highlight}
    no_options="Nobody matches."
    text={@typed}
    options={@shown}
    on.input={@typed = value}
    on.pick={pick(value)}
  >
    view row(candidate) {
      {candidate.name} " " <small class="muted">{candidate.detail}</small>
    }
  </combobox.Combobox>
}
