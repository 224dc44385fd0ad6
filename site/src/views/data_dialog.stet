// Backups, and the ways to start again.
import browser
import json
import uploads
import widgets/dialog
import widgets/toasts
import ../rules/book { Book }
import ../sample
import ../state/desk
import ../state/preview
import ../state/screens

var is_open = false

pub fn open() { @is_open = true }

// It doesn't ask first if there's nothing of the person's own to lose.
action start_over(fresh: Book) {
  skip if running

  @is_open = false
  if desk.book != book.empty and desk.book != sample.book() {
    detail = "Its network, activity, rates and pay runs will all go. Undo can bring them back until you leave the page."
    if not await dialog.confirm(
      "Replace what’s here?",
      detail: detail,
      accept: "Replace",
      is_destructive: true,
    ) {
      return
    }
  }

  preview.discard()
  desk.open(fresh)
  screens.show(:network)
}

pub fn start_empty() { start_over(book.empty) }

action restore(file: File) {
  skip if running

  text = await Files.read_text(file) else ""
  backup = json.try_decode<Book>(text)
    else return toasts.show("That file isn’t a backup from this page.", kind: :error)

  start_over(backup)
}

fn download_backup() {
  Files.download(File([json.encode(desk.book)], "up-the-line.json"))
}

pub view DataDialog() {
  if not @is_open { return }

  <dialog.Dialog aria-label="Backups" on.close={@is_open = false}>
    <div class="panel">
      <h2>"Your data"</h2>
      <p class="muted">
        "It’s kept in this browser, and never sent anywhere. Download a backup to keep it safe, or to open it on another computer."
      </p>
      <div class="row">
        <button class="primary" on.click={download_backup()}>"Download a backup"</button>
        <uploads.FileButton
          accept=".json"
          multiple={false}
          on.files={for file in value { restore(file) }}
        >
          "Open a backup"
        </uploads.FileButton>
      </div>
      <h3>"Start again"</h3>
      <div class="row">
        <button on.click={start_empty()}>"Start empty"</button>
        <button on.click={start_over(sample.book())}>"Load the sample"</button>
        <button class="ghost end" on.click={@is_open = false}>"Close"</button>
      </div>
    </div>
  </dialog.Dialog>
}

pub view StorageProblems() {
  if desk.is_unreadable {
    <p class="alert danger storage" role="alert">
      "What this browser had saved can’t be read, so this is the sample. If you have a backup, open it from “Your data”."
    </p>
  }
  if desk.has_failed {
    <p class="alert danger storage" role="alert">
      <span>
        "This browser couldn’t store your last change, and may be full. Download a backup, and then clear an old month. If another tab has saved since, reload this one, which drops the changes that weren’t stored. "
        <button class="link" on.click={download_backup()}>"Download a backup now"</button>
      </span>
    </p>
  }
}
