// One payee's figures in the month's pay run, as a part of their statement.
import ../rules/closing
import ../rules/pay_run { PayRun }
import ../rules/person { Id }
import ../state/desk
import ../state/preview
import ../text/words
import ./parts { Gain }

// A payee of none is the company.
pub view Payslip(payee: Id?) {
  <section class="payslip">
    <h3>{words.pay_run_title(is_draft: preview.is_draft)}</h3>
    if preview.pay_run is some(run) {
      <Figures run={run} payee={payee}/>
      <Difference recorded={run.earned(payee)} now={preview.payout.share_of(payee)}/>
    } else {
      <p class="muted">{words.not_next(closing.next_month(desk.book))}</p>
    }
  </section>
}

view Figures(run: PayRun, payee: Id?) {
  <ul class="bare">
    <li><span>"Earned"</span><span>{words.naira(run.earned(payee))}</span></li>
    <li><span>"Corrections"</span><Gain kobo={run.corrected(payee)}/></li>
    for correction in run.corrections {
      kobo = pay_run.sum_for(correction.gains, payee)
      if kobo == 0 { continue }
      <li class="part"><span>"For {words.month(correction.month)}"</span><Gain kobo={kobo}/></li>
    }
    if payee is some(id) {
      <li><span>"Debt brought forward"</span><span>{words.naira(run.brought(id))}</span></li>
      <li class="payment"><span>"Payment"</span><span>{words.naira(run.payment(id))}</span></li>
      <li><span>"Debt carried forward"</span><span>{words.naira(run.carried(id))}</span></li>
    }
  </ul>
}

view Difference(recorded: Int, now: Int) {
  if now == recorded { return }

  <p class="alert warning difference">
    <span>
      "The pay run recorded {words.naira(recorded)} as earned, and {words.naira(now)} is now earned. The difference of "
      <Gain kobo={now - recorded}/> " goes through later pay runs."
    </span>
  </p>
}
