// Records a revision's news of its flights, before they're rationed again.
part of plan

// The bookings in their present order, after the revision's takeoffs and then its updates.
fn Plan.bookings_after(self, revision: Revision) -> List<Booking> {
  claim terminates
  claim never panics
  claim succeeds
    == (revision.takeoffs.all(id => @may_take_off(revision.at, id))
      and revision.updates.all(update => @may_update(revision.at, update.id))
      and revision.updates.all_distinct(update => update.id))
  claim succeeds or (fails refusal and @explains_news(revision, refusal))
  claim if succeeds {
    @reflects(revision, revision.takeoffs, revision.updates, result)
  }

  var bookings = copy @bookings
  for done, id in revision.takeoffs {
    invariant revision.takeoffs[..done].all(earlier => @may_take_off(revision.at, earlier))
    invariant @reflects(revision, revision.takeoffs[..done], [], bookings)

    at = find_unlanded(revision.at, @slots, @bookings, id)
    if @bookings[at].is_canceled { fail Refusal.canceled(id) }
    if not @bookings[at].flight.is_airborne {
      bookings[at].flight.is_airborne = true
      bookings[at].flight.earliest = @slots[at].time
    }
  }

  var seen = Set<Text>()
  for done, update in revision.updates {
    invariant every id in seen { revision.updates[..done].any(earlier => earlier.id == id) }
    invariant every earlier in revision.updates[..done] {
      seen.has(earlier.id) and @may_update(revision.at, earlier.id)
    }

    invariant revision.updates[..done].all_distinct(earlier => earlier.id)
    invariant @reflects(revision, revision.takeoffs, revision.updates[..done], bookings)

    at = find_unlanded(revision.at, @slots, @bookings, update.id)
    if not seen.add(update.id) { fail Refusal.updated_twice(update.id) }

    // An airline mustn't lose its reward by reporting that a flight which it cancels is late.
    if not @bookings[at].is_canceled and not revision.cancellations.has(update.id) {
      bookings[at].flight.earliest = update.earliest
    }
  }

  bookings
}
