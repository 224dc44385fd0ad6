// A field that finds someone by a part of their name or place.
import widgets/combobox
import ../rules/network { Network }
import ../rules/person { Id }
import ../text/search { Choice }

pub fn choices(network: Network, ids: [Id]) -> List<Choice> {
  ids.map(id => Choice { id, name: network.person(id).name, detail: network.person(id).place })
}

pub view Picker(label: Str, hint: Str, options: List<Choice>, on.pick: Choice) {
  var typed = ""
  live shown = search.offered(options, @typed)

  fn pick(choice: Choice) {
    @typed = ""
    on.pick(choice)
  }

  <combobox.Combobox
    aria-label={label}
    placeholder={hint}
    mode={:auto_highlight}
    no_options="Nobody matches."
    text={@typed}
    options={@shown}
    on.input={@typed = value}
    on.pick={pick(value)}
  >
    view row(choice) {
      {choice.name} " " <small class="muted">{choice.detail}</small>
    }
  </combobox.Combobox>
}
