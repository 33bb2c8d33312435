// Asking testers who have nothing left to test to hand their keys back.
import error
import server/saved_state { ChangeTime, Tx }
import ./coverage { are_tested_pairs }
import ./hours { Hour }
import ./state { Seat, State, Volunteer, plays_at }
import ./traits { Listed, Pair, Traits }

// Without this, the next round would ask someone who refused again.
const spared_time = 24h * 14

pub spec fn request_of(state: State, id: Text) -> Moment? { state.seats.row(id)?.hand_back_by }

pub spec fn without_request(seat: Seat?) -> Seat? { Seat { ..try seat, hand_back_by: none } }

// They've reported with their key, and have no pair that the coverage report lists as uncovered.
pub spec fn has_finished(state: State, id: Text) -> Bool {
  state.seats.row(id)?.key is not none
    and state.seats.row(id)?.last_report is not none
    and state.volunteers.row(id) is some(tester)
    and every pair: Pair {
      if traits.has_both(tester.traits, pair) and traits.is_wanted(state.catalog(), pair) {
        coverage.is_tested(state, pair)
      }
    }
}

pub spec fn open_count(state: State) -> Int {
  state.seats.entries().count(((_, seat)) => seat.hand_back_by is not none)
}

spec fn players_at(state: State, hour: Hour) -> Int {
  state.seats.entries().count(((id, _)) => plays_at(state, id, hour))
}

spec fn asked_at(state: State, hour: Hour) -> Int {
  state.seats.entries()
    .count(((id, seat)) => seat.hand_back_by is not none and plays_at(state, id, hour))
}

// Every hour that has enough players would still have enough if all who are asked handed back.
pub spec fn could_all_go(state: State) -> Bool {
  every hour: Hour {
    if players_at(state, hour) > state.policy.opponents {
      players_at(state, hour) - asked_at(state, hour) > state.policy.opponents
    }
  }
}

// Accepting an invitation starts a new seat, so any report in it was made with its key.
pub fn is_finished(seat: Seat, tester: Traits, listed: Listed, tested: Set<Pair>) -> Bool {
  seat.key is not none
    and seat.last_report is not none
    and not coverage.has_uncovered_pair(tester, listed, tested)
}

pub fn is_asked(state: State, id: Str) -> Bool { state.seats.get(id)?.hand_back_by is not none }

pub fn hand_back(edit state: State, tx: Tx) {
  claim succeeds == (request_of(old state, tx.user_id) is not none)
  claim if fails { identical(state, old state) }
  claim if succeeds { state.seats.row(tx.user_id) is none }
  claim if succeeds and (old state).volunteers.row(tx.user_id) is some(was) {
    state.volunteers.row(tx.user_id)
      == Volunteer { ..was, rests_until: none, has_handed_back: true }
  }

  if not is_asked(state, tx.user_id) { fail not_asked() }
  state.seats.remove(tx.user_id)
  _ = state.volunteers.update(tx.user_id, volunteer => {
    volunteer.rests_until = none  // An old rest would begin again if the clock were set back.
    volunteer.has_handed_back = true
  })
}

pub fn refuse(edit state: State, tx: Tx) {
  claim succeeds == (request_of(old state, tx.user_id) is not none)
  claim if fails { identical(state, old state) }
  claim state.seats.row(tx.user_id) == without_request((old state).seats.row(tx.user_id))
  claim if succeeds and (old state).volunteers.row(tx.user_id) is some(was) {
    state.volunteers.row(tx.user_id) == Volunteer { ..was, spared_until: tx.now + 24h * 14 }
  }

  if not is_asked(state, tx.user_id) { fail not_asked() }
  end_as_refused(edit state, tx.user_id, tx.now)
}

fn not_asked() -> error.Error {
  error.conflict("You have no open request to hand your key back.", code: "not_asked")
}

// The last part of a round. Returns the ids of those who got a new request.
pub fn ask(edit state: State, tested: Set<Pair>, shortfall: Size, now: ChangeTime) -> List<Text> {
  proved require are_tested_pairs(state, tested)
  claim every id: Text {
    without_request(state.seats.row(id)) == without_request((old state).seats.row(id))
  }

  claim spares_just_the_overdue(state, old state, now)
  claim state.seats.size() == (old state).seats.size()
  claim every id: Text {
    if request_of(state, id) is some(deadline) {
      deadline == (request_of(old state, id) else now + 1h * state.policy.invitation_hours)
    }
  }

  claim every id: Text {
    if request_of(state, id) is not none { may_be_asked(state, id, now) }
  }

  claim open_count(state) <= min(shortfall, state.policy.handback_limit)
  claim could_all_go(state)

  end_overdue(edit state, now)
  chosen = choose(state, tested, min(shortfall, state.policy.handback_limit), now)
  asked = chosen.filter(id => not is_asked(state, id))
  set_requests(edit state, Set.of(chosen), now + state.policy.invitation_time())
  proof requests_fit(state, chosen)
  prove could_all_go(state) by {
    prove every hour: Hour { asked_at(state, hour) <= chosen_at(state, chosen, hour) } by {
      requests_fit_at(state, chosen, hour)
    }
  }

  asked
}

spec fn is_overdue(state: State, id: Text, now: Moment) -> Bool {
  request_of(state, id) is some(deadline) and deadline <= now
}

// An unanswered request counts as a refusal, and a cancelled one doesn't.
spec fn spares_just_the_overdue(state: State, earlier: State, now: Moment) -> Bool {
  every id: Text {
    if is_overdue(earlier, id, now) and earlier.volunteers.row(id) is some(was) {
      state.volunteers.row(id) == Volunteer { ..was, spared_until: now + 24h * 14 }
    } else {
      state.volunteers.row(id) == earlier.volunteers.row(id)
    }
  }
}

fn end_overdue(edit state: State, now: Moment) {
  claim every id: Text {
    state.seats.row(id)
      == if is_overdue(old state, id, now) {
        without_request((old state).seats.row(id))
      } else {
        (old state).seats.row(id)
      }
  }

  claim spares_just_the_overdue(state, old state, now)
  claim state.seats.size() == (old state).seats.size()

  for id in state.seats.all().keys() {
    if state.seats.get(id)?.hand_back_by is some(deadline) and deadline <= now {
      end_as_refused(edit state, id, now)
    }
  }
}

fn end_as_refused(edit state: State, id: Str, now: Moment) {
  _ = state.seats.update(id, seat => { seat.hand_back_by = none })
  _ = state.volunteers.update(id, volunteer => { volunteer.spared_until = now + spared_time })
}

spec fn may_be_asked(state: State, id: Text, now: Moment) -> Bool {
  has_finished(state, id) and (state.volunteers.row(id)?.spared_until else now) <= now
}

spec fn chosen_at(state: State, chosen: [Text], hour: Hour) -> Int {
  chosen.count(id => plays_at(state, id, hour))
}

spec fn leaves_enough(state: State, chosen: [Text], hour: Hour) -> Bool {
  chosen_at(state, chosen, hour) == 0
    or players_at(state, hour) - chosen_at(state, chosen, hour) > state.policy.opponents
}

// Up to `wanted` finished testers who could all go at once. Those with an open request come first,
// so that requests don't move from one tester to another without need.
fn choose(state: State, tested: Set<Pair>, wanted: Size, now: Moment) -> List<Text> {
  proved require are_tested_pairs(state, tested)
  claim result.size <= wanted
  claim every id in result { may_be_asked(state, id, now) }
  claim every hour: Hour { leaves_enough(state, result, hour) }

  listed = state.catalog().listed()
  var chosen = List<Text>(), staying = state.crowd()
  for has_request in [true, false] {
    invariant every id in chosen { may_be_asked(state, id, now) }

    for row in state.seats.all() {
      invariant every id in chosen { may_be_asked(state, id, now) }
      invariant every hour: Hour {
        staying.at(hour) == players_at(state, hour) - chosen_at(state, chosen, hour)
          and leaves_enough(state, chosen, hour)
      }

      if chosen.size == wanted { return chosen }
      seat = row.value()
      if (seat.hand_back_by is not none) != has_request { continue }

      tester = state.holder(row.key())
      if tester.is_spared(now) or not is_finished(seat, tester.traits, listed, tested) { continue }
      if not staying.can_spare(tester.hours, state.policy.opponents) { continue }
      staying.remove(tester.hours)
      chosen.push(row.key())
    }
  }

  chosen
}

// Each of the chosen keeps their request or gets one with this deadline. The rest are cancelled.
fn set_requests(edit state: State, chosen: Set<Text>, deadline: Moment) {
  claim every id: Text {
    without_request(state.seats.row(id)) == without_request((old state).seats.row(id))
  }

  claim every id: Text {
    if state.seats.row(id) is not none and chosen.has(id) {
      request_of(state, id) == (request_of(old state, id) else deadline)
    } else {
      request_of(state, id) is none
    }
  }

  claim state.seats.size() == (old state).seats.size()
  claim every hour: Hour { players_at(state, hour) == players_at(old state, hour) }

  for (id, seat) in state.seats.all().to_list() {
    hand_back_by = if chosen.has(id) { some(seat.hand_back_by else deadline) } else { none }
    if hand_back_by != seat.hand_back_by { state.seats.put(id, Seat { ..seat, hand_back_by }) }
  }
}

// These turn counts of the list of those chosen into counts of the seats.

spec fn has_all_requests(state: State, chosen: [Text]) -> Bool {
  every id: Text {
    if request_of(state, id) is not none { chosen.has(id) }
  }
}

proof fn requests_fit(state: State, chosen: [Text]) {
  require has_all_requests(state, chosen)
  claim open_count(state) <= chosen.size

  spec open = state.seats.entries().filter(((_, seat)) => seat.hand_back_by is not none)
  pigeonhole(open, ((id, _)) => id, chosen)
}

proof fn requests_fit_at(state: State, chosen: [Text], hour: Hour) {
  require has_all_requests(state, chosen)
  claim asked_at(state, hour) <= chosen_at(state, chosen, hour)

  spec open = state.seats.entries()
    .filter(((id, seat)) => seat.hand_back_by is not none and plays_at(state, id, hour))
  pigeonhole(open, ((id, _)) => id, chosen.filter(id => plays_at(state, id, hour)))
}
