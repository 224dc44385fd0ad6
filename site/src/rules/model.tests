// A plain model of the whole book, written from the README and sharing none of its logic. It has a
// table of everyone's supervisor on every day, and one of every month's tiers. It keeps
// pay runs as a running total of what each month has been paid for.
import json
import time { Date, YearMonth }
import ../testing/pats_cast { small_network }
import ./book { Book }
import ./closing
import ./comparison
import ./figures
import ./listing
import ./network { Move }
import ./paste { Choice, Choices }
import ./pay_run { PayRun }
import ./payout { Entry, Payout }
import ./person { Id, Person }
import ./plan { Plan, Tier }
import ./refusal { Refusal }
import ./statement { Item }
import ./trial

// The days are at the ends of months and years, and two of the months are Decembers.
table Day  | date: Date                              | month: Int {
  dec_1    | Date { year: 2026, month: 12, day: 1 }  | 0
  dec_15   | Date { year: 2026, month: 12, day: 15 } | 0
  dec_31   | Date { year: 2026, month: 12, day: 31 } | 0
  jan_1    | Date { year: 2027, month: 1, day: 1 }   | 1
  jan_31   | Date { year: 2027, month: 1, day: 31 }  | 1
  next_dec | Date { year: 2027, month: 12, day: 1 }  | 2
}

type Member = pat | sade | sani | ada | bayo
type Bulk = small | middling | large

fn id_of(member: Member) -> Int { Int(member) + 1 }

// The amounts reach the tiers exactly, and the fees don't divide evenly.
data Sale { day: Day, agent: Member, amount: Bulk, fee: Bulk }

fn entry_of(sale: Sale) -> Entry {
  Entry {
    date: sale.day.date,
    agent: id_of(sale.agent),
    amount: [1, 499, 1_000][Int(sale.amount)],
    fee: [1, 101, 9_999][Int(sale.fee)],
  }
}

type Scale = standard | steep | from_nothing

fn tiers_of(scale: Scale) -> List<(Int, Int)> {
  match scale {
    :standard => [(0, 4_000), (500_000_000, 5_000)]
    :steep => [(0, 3_333), (500, 5_550), (1_500, 7_000), (3_000, 9_000)]
    :from_nothing => [(0, 0), (1_000, 5_000), (2_000, 10_000)]
  }
}

// What a paste is to do with each month, if that has rows.
data Wishes { december: Choice = :add, january: Choice = :add, next_december: Choice = :add }

fn Wishes.on(self, day: Day) -> Choice { [@december, @january, @next_december][day.month] }

type Step =
  | transfer(Day, Member, Member?)
  | transfer_two(Day, Member, Member?, Member, Member?)
  | cancel(Day, Member)
  | set_rates(Day, Scale)
  | set_last_month(Member, Day?)
  | paste(List<Sale>, Wishes)
  | remove_row(Sale)
  | clear_month(Day)
  | close_next
  | close_through(Day)

// A cell holds until the next one that was set by hand. The first is before any of the days.
data Cell<T> { value: T, is_set: Bool = false }

fn set_from<T: Copy>(edit cells: List<Cell<T>>, at: Int, value: T, is_set: Bool) {
  from value

  cells[at] = Cell { value, is_set }
  for later in at + 1..cells.size {
    if cells[later].is_set { return }
    cells[later].value = value
  }
}

// Payees are numbered as members are, with the company last. Months are counted from December 2026.
const payees: List<Member?> = Member.all.map(member => some(member)) + [none]
const calendar_months = [0, 1, 12]

fn number_of(payee: Member?) -> Int { Int(payee else return Member.all.size) }

// Each correction has its month. The company has no debts or payment.
data Slip {
  earned: Int,
  corrections: List<(Int, Int)>,
  brought: Int = 0,
  payment: Int = 0,
  carried: Int = 0,
}

data Standing { volume: Int, rate: Int, earned: Int }

data Model {
  supervisors: List<List<Cell<Member?>>>,
  scales: List<Cell<Scale>>,
  sales: List<Sale> = [],
  runs: List<(Int, List<Slip>)> = [],
  counted: List<List<Int>> = List.filled(3, List.filled(payees.size, 0)),
  cleared: List<List<Standing>?> = [none, none, none],
  last_months: List<Int?> = [none, none, none, none, none],
}

fn new_model() -> Model {
  firsts: List<Member?> = [none, some(:pat), some(:pat), some(:sade), some(:sani)]
  Model {
    supervisors: firsts.map(value => List.filled(Day.all.size + 1, Cell { value })),
    scales: List.filled(3, Cell { value: Scale.standard }),
  }
}

// A transfer to whom they reported the day before isn't recorded.
fn Model.transfer(edit self, day: Day, member: Member, to: Member?) {
  is_news = to != @supervisors[Int(member)][Int(day)].value
  set_from(edit @supervisors[Int(member)], Int(day) + 1, to, is_news)
}

// A line of more than five has gone round a loop.
fn Model.line(self, member: Member, day: Day) -> List<Member> {
  var line: List<Member> = [member]
  while line.size <= 5
      and @supervisors[Int(line[line.size - 1])][Int(day) + 1].value is some(next) {
    line.push(next)
  }

  line
}

fn Model.has_loop(self) -> Bool {
  Day.all.any(day => Member.all.any(member => @line(member, day).size > 5))
}

fn Model.take_step(edit self, step: Step) {
  match step {
    :transfer(day, member, to) => @transfer(day, member, to)
    :transfer_two(day, member, to, other, other_to) => {
      @transfer(day, member, to)
      @transfer(day, other, other_to)
    }
    :cancel(day, member) => {
      earlier = @supervisors[Int(member)][Int(day)].value
      @transfer(day, member, earlier)
    }
    :set_rates(day, scale) => set_from(edit @scales, day.month, scale, true)
    :set_last_month(member, day) =>
      @last_months[Int(member)] = day.map(it => calendar_months[it.month])
    :paste(sales, wishes) => {
      taken = sales
        .filter(it => @cleared[it.day.month] is none)
        .filter(
          it => wishes.on(it.day) != :leave_alone
            or @sales.all(had => had.day.month != it.day.month)
        )
      @sales.retain(
        had => wishes.on(had.day) != :replace or sales.all(it => it.day.month != had.day.month)
      )
      @sales += taken
    }
    :remove_row(sale) => if @sales.find(sale) is some(at) { @sales.remove(at) }
    :clear_month(day) => {
      if @is_closed(day.month) {
        @cleared[day.month] = payees.map(it => @standing(it, day.month))
      }

      @sales.retain(had => had.day.month != day.month)
    }
    :close_next => if @next_to_close() is some(month) { @close(month) }
    :close_through(_) => panic("it's taken a month at a time")
  }
}

fn Model.is_closed(self, month: Int) -> Bool { @runs.any(run => calendar_months[month] <= run.0) }

fn Model.has_left(self, member: Member, calendar_month: Int) -> Bool {
  calendar_month > (@last_months[Int(member)] else return false)
}

fn Model.next_to_close(self) -> Int? {
  last = @runs.last() else return @sales.map(sale => calendar_months[sale.day.month]).min()
  last.0 + 1
}

fn Model.close(edit self, calendar_month: Int) {
  var slips = List<Slip>()
  for at, payee in payees {
    var slip = Slip { earned: 0, corrections: [] }
    for month, place in calendar_months {
      now = @earned(payee, month)
      if place == calendar_month {
        slip.earned = now
        @counted[month][at] = now
      } else if @is_closed(month) and now != @counted[month][at] {
        slip.corrections.push((place, now - @counted[month][at]))
        @counted[month][at] = now
      }
    }

    if payee is not none {
      slip.brought = if @runs.last() is some(last) { last.1[at].carried } else { 0 }
      due = slip.earned + slip.corrections.sum(it => it.1) - slip.brought
      if due < 0 { slip.carried = -due } else { slip.payment = due }
    }

    slips.push(slip)
  }

  @runs.push((calendar_month, slips))
}

fn Model.standing(self, payee: Member?, month: Int) -> Standing {
  if @cleared[month] is some(kept) { return kept[number_of(payee)] }

  earned = @statement(payee, month).sum(item => item.earned)
  member = payee else return Standing { volume: 0, rate: 10_000, earned }
  Standing { volume: @volume(member, month), rate: @rate(member, month), earned }
}

fn Model.volume(self, member: Member, month: Int) -> Int {
  @sales
    .filter(sale => sale.day.month == month and @line(sale.agent, sale.day).has(member))
    .sum(sale => Int(entry_of(sale).amount))
}

fn Model.rate(self, member: Member, month: Int) -> Int {
  reached = tiers_of(@scales[month].value).filter(tier => tier.0 <= @volume(member, month))
  reached[reached.size - 1].1
}

// A payee of none is the company, which stands above every line with a rate of 100%.
fn Model.statement(self, payee: Member?, month: Int) -> List<Item> {
  rates = Member.all.map(member => @rate(member, month))
  own_rate = if payee is some(member) { rates[Int(member)] } else { 10_000 }

  var shares = List<(Entry, Int, Int)>()
  for sale in @sales.filter(it => it.day.month == month) {
    line = @line(sale.agent, sale.day)
    place = if payee is some(member) { line.find(member) else continue } else { line.size }
    below = line[..place].map(member => rates[Int(member)]).max() else 0
    entry = entry_of(sale)
    shares.push((entry, below, max(entry.fee * own_rate / 10_000 - entry.fee * below / 10_000, 0)))
  }

  Set.of(shares.map(it => (it.0.agent, it.1))).into_list().sorted().map(((agent, paid_below)) => {
    own = shares.filter(it => it.0.agent == agent and it.1 == paid_below).sorted_by(it => it.0.date)
    Item {
      agent,
      paid_below,
      first: own[0].0.date,
      last: own[own.size - 1].0.date,
      volume: own.sum(it => Int(it.0.amount)),
      fees: own.sum(it => Int(it.0.fee)),
      earned: own.sum(it => it.2),
    }
  })
}

fn Model.earned(self, payee: Member?, month: Int) -> Int { @standing(payee, month).earned }

fn move_of(member: Member, to: Member?) -> Move {
  Move { person: id_of(member), to: to.map(id_of) }
}

fn plan_of(scale: Scale) -> Plan {
  Plan { tiers: tiers_of(scale).map(((from, rate)) => Tier { from, rate }) }
}

fn choices_of(wishes: Wishes, book: Book) -> Choices {
  Map.of(Day.all, day => {
    month = day.date.year_month()
    (month, if book.cleared.has(month) { Choice.leave_alone } else { wishes.on(day) })
  })
}

fn after_step(book: Book, step: Step) -> Book {
  match step {
    :transfer(day, member, to) => book.with_moves([move_of(member, to)], day.date)
    :transfer_two(day, member, to, other, other_to) =>
      book.with_moves([move_of(member, to), move_of(other, other_to)], day.date)
    :cancel(day, member) =>
      book.with_network(book.network.without_transfer(id_of(member), day.date))
    :set_rates(day, scale) => book.with_plan(day.date.year_month(), plan_of(scale))
    :set_last_month(member, day) => {
      id = id_of(member)
      details = Person { ..book.network.person(id), last_month: day?.date.year_month() }
      book.with_network(book.network.with_details(id, details))
    }
    :paste(sales, wishes) => paste.apply(book, sales.map(entry_of), choices_of(wishes, book))
    :remove_row(sale) => book.without_entry(entry_of(sale))
    :clear_month(day) => book.with_month_cleared(day.date.year_month())
    :close_next => closing.close(book, closing.next_month(book) else return book)
    :close_through(_) => panic("it's taken a month at a time")
  }
}

fn in_order(items: [Item]) -> List<Item> { items.sorted_by(item => (item.agent, item.paid_below)) }

fn expect_to_match(paid: Payout, model: Model, month: Int) {
  for member in Member.all {
    id = id_of(member)
    expect paid.volume(id) == model.standing(member, month).volume
    expect paid.rate(id) == model.standing(member, month).rate
    expect paid.earned(id) == model.earned(member, month)
    expect in_order(statement.for_person(paid, id)) == model.statement(member, month)
  }

  expect paid.company == model.earned(none, month)
  expect in_order(statement.for_company(paid)) == model.statement(none, month)
  expect [
    figures.earned_by(paid, small_network(), :agent),
    figures.earned_by(paid, small_network(), :supervisor),
    figures.earned_by(paid, small_network(), :partner),
  ] == [paid.earned(4) + paid.earned(5), paid.earned(2) + paid.earned(3), paid.earned(1)]
}

// The preview of a step has to show the model's figures for afterward, and just those who differ.
fn expect_preview(book: Book, step: Step, before: Model, after: Model) {
  (day, shown) = match step {
    :transfer(day, member, to) => {
      moved = trial.network_after(book, [move_of(member, to)], day.date)
      (day, trial.of_network(book, moved, day.date.year_month()))
    }
    :set_rates(day, scale) =>
      (day, trial.of_plan(book, book.network, day.date.year_month(), plan_of(scale)))
    else => return
  }

  expect_to_match(shown, after, day.month)

  listed = comparison.changes(book.network.people.keys(), book.settle(day.date.year_month()), shown)
  gains = Member.all.filter_map(member => {
    gain = after.earned(member, day.month) - before.earned(member, day.month)
    is_same = gain == 0
      and after.standing(member, day.month).rate == before.standing(member, day.month).rate
    if is_same { none } else { some((id_of(member), gain)) }
  })

  expect listed.map(change => (change.person, change.gain())) == gains.sorted_by(it => -it.1)
}

fn place_of(month: YearMonth) -> Int { Day.dec_1.date.year_month().months_until(month) }

fn slip_of(run: PayRun, payee: Id?) -> Slip {
  corrections = run.corrections.map(it => (place_of(it.month), pay_run.sum_for(it.gains, payee)))
  slip = Slip { earned: run.earned(payee), corrections: corrections.filter(it => it.1 != 0) }
  id = payee else return slip
  Slip { ..slip, brought: run.brought(id), payment: run.payment(id), carried: run.carried(id) }
}

// The model never goes back to a pay run, so this also finds one that has changed since.
fn expect_pay_runs(book: Book, model: Model) {
  expect book.payroll.runs.map(
    run => (place_of(run.month), payees.map(it => slip_of(run, it.map(id_of))))
  ) == model.runs
}

fn ids_without(dropped: [Member]) -> List<Id> {
  Member.all.filter(member => not dropped.has(member)).map(id_of)
}

// Each list is everyone, in order, less the leavers whose rows in it would be empty.
fn expect_lists(book: Book, model: Model) {
  for at, run in book.payroll.runs {
    (month, slips) = model.runs[at]
    expect listing.in_pay_run(book.network, run) == ids_without(Member.all.filter(member => {
      slip = slips[Int(member)]
      sums = [
        slip.earned,
        slip.corrections.sum(it => it.1),
        slip.brought,
        slip.payment,
        slip.carried,
      ]
      model.has_left(member, month) and sums.all(kobo => kobo == 0)
    }))
  }

  for day in Day.all {
    month = day.date.year_month()
    leavers = Member.all.filter(member => model.has_left(member, calendar_months[day.month]))
    expect book.network.leaders(month) == ids_without(leavers + [:ada, :bayo])

    idle = leavers.filter(member => {
      standing = model.standing(member, day.month)
      standing.volume == 0 and standing.earned == 0
    })

    listed = listing.in_totals(book.network, month, book.settle(month))
    expect listed == ids_without(idle)

    alone =
      idle.filter(head => Member.all.all(it => idle.has(it) or not model.line(it, day).has(head)))
    expect listing.in_outline(book.network, day.date, listed) == ids_without(alone)
  }
}

// It has to name just the closed months that differ, and list what's gained over them together.
fn expect_question(was: Book, now: Book, before: Model, after: Model) {
  gains = List.filled_by(3, month => payees.map(it => if before.is_closed(month) {
    after.earned(it, month) - before.earned(it, month)
  } else {
    0
  }))

  months = [0, 1, 2].filter(month => gains[month].any(kobo => kobo != 0))
  totals = payees.map(it => (it.map(id_of), gains.sum(month => month[number_of(it)])))

  asked = closing.differences(was, now)
  expect asked.map(it => place_of(it.month)) == months.map(month => calendar_months[month])
  expect closing.net_gains(closing.payees(now), asked).map(it => (it.payee, it.kobo))
    == totals.filter(it => it.1 != 0).sorted_by(it => -it.1)
}

// Every run begins with activity on each day, tiers that it reaches, and a transfer to backdate.
fn opening() -> List<Step> {
  sales = Day.all.flat_map(day => [
    Sale { day, agent: :ada, amount: :middling, fee: :large },
    Sale { day, agent: :bayo, amount: :large, fee: :middling },
  ])
  [:paste(sales, Wishes {}), :set_rates(:dec_1, :steep), :transfer(:jan_31, :ada, some(:sani))]
}

fn follow(edit book: Book, edit model: Model, step: Step) {
  if step is :close_through(day) {
    while model.next_to_close() is some(next) and next <= calendar_months[day.month] {
      follow(edit book, edit model, :close_next)
    }

    return
  }

  var next = copy model
  next.take_step(step)
  if next.has_loop() {
    expect after_step(book, step) fails Refusal.loop_on(_)
    return
  }

  changed = json.decode<Book>(json.encode(after_step(book, step)))
  expect_preview(book, step, model, next)
  expect_question(book, changed, model, next)
  (book, model) = (changed, next)
  expect_pay_runs(book, model)
  expect_lists(book, model)
  for day in [Day.dec_1, :jan_1, :next_dec] {
    expect_to_match(book.settle(day.date.year_month()), model, day.month)
  }
}

test "every month's pay, statements and previews match a plain model" (steps: List<Step>) {
  set_time_limit(2m)
  var book = Book { network: small_network() }, model = new_model()
  for step in opening() + steps { follow(edit book, edit model, step) }
}

// January is the first to close, so December has been paid nothing. Each step is then paid for.
test "every correction and debt matches a plain model" (steps: List<Step>) {
  set_time_limit(2m)
  var book = Book { network: small_network() }, model = new_model()
  for step in opening() + [:clear_month(:dec_1), :close_next] {
    follow(edit book, edit model, step)
  }

  for step in steps {
    follow(edit book, edit model, step)
    follow(edit book, edit model, :close_next)
  }
}

// Everyone leaves in December, and the next December has no rows, so most rows could be empty.
test "every list of leavers matches a plain model" (steps: List<Step>) {
  set_time_limit(2m)
  var book = Book { network: small_network() }, model = new_model()
  leavings = Member.all.map(member => Step.set_last_month(member, some(:dec_1)))
  for step in opening() + leavings + [:clear_month(:next_dec), :close_through(:jan_1)] + steps {
    follow(edit book, edit model, step)
  }

  follow(edit book, edit model, :close_next)
  follow(edit book, edit model, :close_next)
}
