import icons { Icon }
import ../state/desk
import ../state/preview
import ./network_outline { NetworkOutline }
import ./paste_dialog
import ./paste_outline_dialog
import ./person_dialog
import ./person_panel { PersonPanel }
import ./picker { Picker }
import ./preview_panel { PreviewPanel }
import ./timeline { Timeline }
import ./welcome { Welcome }

pub view NetworkScreen() {
  // A transfer that's picked at the foot of the side panel is previewed at its top.
  task show_top_of_panel {
    restart on preview.moves, desk.selected

    Window.scroll("side", 0, 0)
  }

  <div class="screen">
    <div class="card">
      if desk.book.network.people.is_empty() {
        <FirstStep/>
      } else {
        <Timeline/>
        <Tools/>
        <NetworkOutline/>
      }
    </div>
    <aside id="side" tabindex="-1" class.sheet={preview.is_open or desk.selected is not none}>
      if preview.is_open { <div class="card previewing"><PreviewPanel/></div> }
      if desk.selected is some(id) {
        <div class="card"><PersonPanel key={id} id={id}/></div>
      } else if not preview.is_open {
        <div class="card"><Welcome/></div>
      }
    </aside>
  </div>
}

view Tools() {
  live everyone = picker.candidates(desk.book.network, desk.book.network.people.keys())

  <div class="tools">
    <Picker
      label="Find someone"
      hint="Find someone…"
      options={@everyone}
      on.pick={desk.select(value.id)}
    />
    <button class="ghost" on.click={person_dialog.open_new()}>
      <Icon name={icons.user_plus}/>"Add a person"
    </button>
    <button class="ghost" on.click={paste_outline_dialog.open()}>
      <Icon name={icons.list_tree}/>"Paste an outline"
    </button>
    <button class="ghost" on.click={paste_dialog.open()}>
      <Icon name={icons.clipboard_paste}/>"Paste activity"
    </button>
    <small class="hint muted">"Tap someone for details, or hold and drag to transfer them."</small>
  </div>
}

view FirstStep() {
  <div class="panel first-step">
    <h2>"Begin with your network"</h2>
    <p class="muted">
      "Nest your regional partners, supervisors and kiosk agents. Then paste a month’s activity to see what each of them earns."
    </p>
    <div class="row">
      <button class="primary" on.click={paste_outline_dialog.open()}>"Paste an outline"</button>
      <button on.click={person_dialog.open_new()}>"Add a person"</button>
    </div>
  </div>
}
