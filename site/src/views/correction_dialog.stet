// Asks before a change alters what anyone earns in a closed month.
import locale
import widgets/dialog
import ../state/desk
import ../text/words
import ./parts { Gain }

pub view CorrectionDialog() {
  question = desk.question else return
  months = locale.list(question.months.map(words.month))

  <dialog.AlertDialog class="correction" aria-label="Correction" on.close={desk.answer(false)}>
    <div class="panel">
      <h2>"Change what was earned in {months}?"</h2>
      <p class="muted">
        "Pay runs that are recorded stay as they are. The difference goes through later ones."
      </p>
      if question.gains.is_empty() {
        <p>"Over these months together, nobody gains or loses."</p>
      } else {
        <ul class="gains bare" tabindex="0" aria-label="Who gains and who loses">
          for gain in question.gains key gain.payee {
            <li>
              <span class="name">{words.payee(question.network, gain.payee)}</span>
              <Gain kobo={gain.kobo}/>
            </li>
          }
        </ul>
      }
      <footer class="row">
        <button class="end" autofocus on.click={desk.answer(false)}>"Don’t save"</button>
        <button class="primary" on.click={desk.answer(true)}>"Save the change"</button>
      </footer>
    </div>
  </dialog.AlertDialog>
}
