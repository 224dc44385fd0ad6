// Transfers that are being tried out. Nothing is saved until they're confirmed.
//
// They have no date of their own. They start on the chosen day, so that sliding it shows what an
// earlier or a later transfer would do.
import time { Date }
import widgets/toasts
import ../rules/book { Book }
import ../rules/closing
import ../rules/listing
import ../rules/network as networks { Move, Network }
import ../rules/pay_run as pay_runs { PayRun }
import ../rules/person { Id }
import ../rules/refusal as refusals { Refusal }
import ../rules/trial
import ../text/words
import ./desk

type Outcome = allowed(Network) | refused(Refusal)

var wanted = List<Move>()

pub live moves =
  @wanted.filter(move => desk.book.network.knows(move.person) and desk.book.network.knows(move.to))

pub live is_open = not @moves.is_empty()

live outcome = if @is_open { some(try_moves(desk.book, @moves, desk.day)) } else { none }

pub live refusal: Refusal? = if @outcome is some(:refused(reason)) { reason } else { none }

// The views draw these two, which are the saved ones unless there's a preview.
pub live network = if @outcome is some(:allowed(proposed)) { proposed } else { desk.book.network }

pub live payout = if @outcome is some(:allowed(proposed)) {
  trial.of_network(desk.book, proposed, desk.month)
} else {
  desk.payout
}

pub live listed = listing.in_comparison(@network, desk.month, desk.payout, @payout)

// A draft follows the preview, but a recorded pay run doesn't. Later months have neither.
pub live pay_run: PayRun? = if desk.is_closed {
  desk.book.payroll.run_for(desk.month)
} else {
  closing.draft(Book { ..desk.book, network: @network }, desk.month)
}

pub live is_draft = @pay_run is not none and not desk.is_closed

// A preview that's refused or changes nothing is open, but shows the saved figures.
pub live differs_from_saved = @network != desk.book.network

// The file of a preview is named as one, so that it isn't paid out by mistake.
pub live file_suffix = if @differs_from_saved { "-preview" } else { "" }

fn try_moves(book: Book, tried: [Move], from: Date) -> Outcome {
  :allowed(trial.network_after(book, tried, from) catch reason { return :refused(reason) })
}

// Dragging someone back to where they were takes them out of the preview.
pub fn propose(move: Move) {
  was_moving = @moves.any(other => other.person == move.person)
  withdraw(move.person)

  member = desk.book.network.person(move.person)
  if member.supervisor_on(desk.day) != move.to {
    @wanted.push(move)
  } else if not was_moving {
    supervisor = words.supervisor(desk.book.network, move.to)
    toasts.show("{member.name} already reports to {supervisor} on {words.day(desk.day)}.")
  }
}

pub fn withdraw(id: Id) { @wanted.retain(move => move.person != id) }

// The id of someone who has been removed may be given to someone new.
pub fn forget(id: Id) { @wanted.retain(move => move.person != id and move.to != id) }

pub fn discard() { @wanted.clear() }

// While there's a preview, Undo takes back its latest drag and leaves the saved book alone.
pub live can_undo = @is_open or desk.can_undo
pub live can_redo = not @is_open and desk.can_redo

pub fn undo() {
  if @moves.last() is some(latest) { return withdraw(latest.person) }
  desk.step_back()
}

pub fn redo() {
  if @can_redo { desk.step_forward() }
}

pub fn confirm() {
  (agreed, from) = (copy @moves, desk.day)
  done = "Saved {agreed.size.with_noun("transfer", "transfers")} from {words.date(from)}."
  if await desk.attempt(book => book.with_moves(agreed, from), done) { discard() }
}
