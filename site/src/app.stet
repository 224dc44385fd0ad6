import icons { Icon }
import widgets/dialog
import widgets/shortcuts
import widgets/tabs
import widgets/toasts
import widgets/tooltips
import ./rules/book { Book }
import ./rules/payout
import ./rules/trial
import ./state/desk
import ./state/preview
import ./state/screens { Screen }
import ./views/activity_screen { ActivityScreen }
import ./views/correction_dialog { CorrectionDialog }
import ./views/data_dialog { DataDialog, StorageProblems }
import ./views/network_screen { NetworkScreen }
import ./views/paste_dialog { PasteDialog }
import ./views/paste_outline_dialog { PasteOutlineDialog }
import ./views/person_dialog { PersonDialog }
import ./views/preview_panel { PreviewBanner }
import ./views/rates_screen { RatesScreen }
import ./views/statement_dialog { StatementDialog }
import ./views/statements_screen { StatementsScreen }
import ./views/summary { Summary }

// A screen settles a book through these three, which are proved to pick a month's rows and tiers.
claim never uses payout.settle except [Book.settle, trial.of_network, trial.of_plan]

type Action = undo | redo

const commands = [
  shortcuts.Command { id: Action.undo, label: "Undo", keys: "mod+z" },
  shortcuts.Command { id: Action.redo, label: "Redo", keys: "mod+shift+z" },
]

view Page() {
  var listener = shortcuts.Listener()

  fn press(key: KeyEvent) {
    if desk.is_asking { return }

    chosen = @listener.press(key, commands) else return
    match chosen {
      :undo => preview.undo()
      :redo => preview.redo()
    }
  }

  <div class="app" on.keydown={press(event)}>
    <Masthead/>
    <main>
      <StorageProblems/>
      <Summary/>
      if preview.is_open and screens.current != :network { <PreviewBanner/> }
      <tabs.Panel id="screens" class="screen">
        match screens.current {
          :network => <NetworkScreen/>
          :activity => <ActivityScreen/>
          :statements => <StatementsScreen/>
          :rates => <RatesScreen/>
        }
      </tabs.Panel>
    </main>
    <DataDialog/>
    <PasteDialog/>
    <PasteOutlineDialog/>
    <PersonDialog/>
    <StatementDialog/>
    <CorrectionDialog/>
    <dialog.ConfirmDialog/>
    <toasts.ToastList/>
    <tooltips.Tooltips/>
  </div>
}

view Masthead() {
  <header class="masthead">
    <h1><img src="/icon.svg" alt=""/>"Up the Line"</h1>
    <tabs.Tabs
      id="screens"
      class="screens"
      aria-label="Screens"
      items={Screen.all}
      selected={screens.current}
      on.select={screens.show(value)}
    >
      view label(screen) { {screen.label} }
    </tabs.Tabs>
    <Actions/>
  </header>
}

view Actions() {
  <div class="actions">
    if desk.book.is_sample {
      <span class="sample">"This is a sample."</span>
      <button class="small own" on.click={data_dialog.start_empty()}>"Start your own"</button>
    }
    <button
      class="ghost icon"
      aria-label="Undo"
      data-tip="Undo"
      disabled={not preview.can_undo}
      on.click={preview.undo()}
    >
      <Icon name={icons.undo_2}/>
    </button>
    <button
      class="ghost icon"
      aria-label="Redo"
      data-tip="Redo"
      disabled={not preview.can_redo}
      on.click={preview.redo()}
    >
      <Icon name={icons.redo_2}/>
    </button>
    <button
      class="ghost icon"
      aria-label="Your data"
      data-tip="Your data"
      on.click={data_dialog.open()}
    >
      <Icon name={icons.database}/>
    </button>
  </div>
}
