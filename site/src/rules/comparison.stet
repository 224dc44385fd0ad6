// Who gains and who loses between two ways of settling the same month.
import ./money { Rate }
import ./payout { Payout }
import ./person { Id }

pub data Standing { volume: Int, rate: Rate, earned: Int }

spec fn is_true_of(shown: Standing, paid: Payout, id: Id) -> Bool {
  shown.volume == paid.volume(id)
    and shown.rate == paid.rate(id)
    and shown.earned == paid.earned(id)
}

pub fn standing(paid: Payout, id: Id) -> Standing {
  claim is_true_of(result, paid, id)

  Standing { volume: paid.volume(id), rate: paid.rate(id), earned: paid.earned(id) }
}

pub data Change { key person: Id, before: Standing, after: Standing }

pub fn Change.gain(self) -> Int { @after.earned - @before.earned }

pub fn Change.matters(self) -> Bool { @gain() != 0 or @before.rate != @after.rate }

// Lists everyone whose rate or earnings differ, with the greatest gain first.
pub fn changes(people: [Id], before: Payout, after: Payout) -> List<Change> {
  claim every id in people {
    is_same = after.earned(id) == before.earned(id) and after.rate(id) == before.rate(id)
    is_same or any change in result { change.person == id }
  }

  claim every change in result {
    id = change.person
    is_true_of(change.before, before, id)
      and is_true_of(change.after, after, id)
      and change.gain() == after.earned(id) - before.earned(id)
      and (after.earned(id) != before.earned(id) or after.rate(id) != before.rate(id))
  }

  // Nobody is counted twice, so the list's gains add up to everyone's.
  claim result.sum(change => change.gain())
    == people.sum(id => after.earned(id)) - people.sum(id => before.earned(id))

  everyone = people.map(id => Change {
    person: id,
    before: standing(before, id),
    after: standing(after, id),
  })

  everyone.filter(change => change.matters()).sorted_by(change => -change.gain())
}
