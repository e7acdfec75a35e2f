// Brings together the proofs behind the claims of `Plan.revise`. Start here to read them.
part of plan

// What's known of a revision's draft once its gaps are filled.
proof fn revision_keeps_promises(plan: Plan, revision: Revision, draft: Draft, moves: [Move]) {
  spec bookings = plan.bookings_for(revision)
  spec reported = after_canceling(bookings, revision.cancellations)
  spec passed = count_passed(revision.at, plan.slots)

  require revision.at >= plan.now
  require plan.rationed_for(revision) returns again
    and draft.follows(again, revision.swaps, revision.cancellations, moves)

  claim keeps_past(revision.at, plan.slots, plan.bookings, bookings)
  claim is_permutation(draft.bookings, reported)
  claim gives_notice(plan, draft.now, draft.slots, draft.bookings)
  claim is_within_notice(draft.now, true, draft.bookings)
  claim adds_no_flight(plan.bookings, draft.bookings)
  claim draft.strands_only_if_too_few(flying_with_notice(reported[passed..]))
  claim if plan.is_steady_for(revision) {
    is_complete(draft.slots, draft.bookings)
      and draft.repeats(plan.slots, plan.bookings)
      and moves.is_empty()
  }

  claim if plan.is_sped_up_by(revision) {
    is_complete(draft.slots, draft.bookings)
      and are_no_later(plan.slots, plan.bookings, draft.slots, draft.bookings)
  }

  rationed = plan.rationed_for(revision)
  prove keeps_past(revision.at, plan.slots, plan.bookings, bookings)
  canceling_ignores_order(rationed.bookings, bookings, revision.cancellations)
  prove is_permutation(draft.bookings, reported)
  counted_notice_is_given(plan, reported, draft)
  prove if revision.cancellations.is_empty() {
    after_canceling(rationed.bookings, revision.cancellations) == rationed.bookings
  }

  // The capacity only runs out if it has to (shortage.stet).
  only_the_rest_are_stranded(draft, reported, passed)

  // Takeoffs alone change no time (steady.stet).
  takeoffs_leave_it_settled(plan, revision, plan.bookings_after(revision), bookings)
  still_complete(plan, bookings, rationed)

  // Multiplying the rates makes no flight later (faster.stet).
  multiplying_leaves_room(plan, revision, plan.bookings_after(revision), bookings)
  refilled_plan_is_no_later(plan, bookings, rationed, draft.bookings, moves)
}

// A draft gives no flight a time that it can't reach, so it respects the notice that was counted.
proof fn counted_notice_is_given(plan: Plan, counted: [Booking], draft: Draft) {
  require is_permutation(draft.bookings, counted), counted.size == plan.bookings.size
  require every at, was in plan.bookings {
    flight = counted[at].flight
    flight.id == was.flight.id
      and flight.notice == was.flight.notice
      and if has_passed(draft.now, plan.slots, at) {
        draft.bookings.get(at) == counted[at] and draft.slots.get(at) == plan.slots[at]
      } else {
        counted[at].not_before == min(flight.notice_ends(draft.now), held_time(plan.slots, at))
      }
  }

  claim gives_notice(plan, draft.now, draft.slots, draft.bookings)
}
