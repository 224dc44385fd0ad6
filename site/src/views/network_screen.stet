import icons { Icon }
import ../state/desk
import ../state/preview
import ./outline { Outline }
import ./person_dialog
import ./person_panel { PersonPanel }
import ./picker { Picker }
import ./preview_panel { PreviewPanel }
import ./timeline { Timeline }
import ./welcome { Welcome }

pub view NetworkScreen() {
  live everyone = picker.choices(desk.ledger.network, desk.ledger.network.people.keys())

  <div class="screen">
    <div class="card">
      <Timeline/>
      <div class="tools">
        <Picker
          label="Find someone"
          hint="Find someone…"
          options={@everyone}
          on.pick={desk.select(value.id)}
        />
        <button class="ghost" on.click={person_dialog.open_new()}>
          <Icon name={icons.user_plus}/>"Add a person"
        </button>
      </div>
      <Outline/>
    </div>
    <aside tabindex="-1">
      if preview.is_open { <div class="card previewing"><PreviewPanel/></div> }
      if desk.selected is some(id) {
        <div class="card"><PersonPanel key={id} id={id}/></div>
      } else if not preview.is_open {
        <div class="card"><Welcome/></div>
      }
    </aside>
  </div>
}
