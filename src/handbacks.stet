// Asking testers who have nothing left to test to hand their keys back.
import error
import server/saved_state { Tx }
import ./coverage
import ./state { Seat, State }
import ./traits { Listed, Pair, Traits }

// Without this, the next round would ask someone who refused again.
const spared_time = 24h * 14

// Accepting an invitation starts a new seat, so any report in it was made with its key.
pub fn is_finished(seat: Seat, tester: Traits, listed: Listed, tested: Set<Pair>) -> Bool {
  seat.key is not none
    and seat.last_report is not none
    and not coverage.has_uncovered_pair(tester, listed, tested)
}

pub fn is_asked(state: State, id: Str) -> Bool { state.seats.get(id)?.hand_back_by is not none }

pub fn hand_back(edit state: State, tx: Tx) {
  if not is_asked(state, tx.user_id) { fail not_asked() }
  state.seats.remove(tx.user_id)
  _ = state.volunteers.update(tx.user_id, volunteer => {
    volunteer.rests_until = none  // An old rest would begin again if the clock were set back.
    volunteer.has_handed_back = true
  })
}

pub fn refuse(edit state: State, tx: Tx) {
  if not is_asked(state, tx.user_id) { fail not_asked() }
  end_as_refused(edit state, tx.user_id, tx.now)
}

fn not_asked() -> error.Error {
  error.conflict("You have no open request to hand your key back.", code: "not_asked")
}

// The last part of a round. Returns the ids of those who got a new request.
pub fn ask(edit state: State, tested: Set<Pair>, shortfall: Size, now: Moment) -> List<Text> {
  end_overdue(edit state, now)
  chosen = choose(state, tested, min(shortfall, state.policy.handback_limit), now)
  asked = chosen.filter(id => not is_asked(state, id))
  set_requests(edit state, Set.of(chosen), now + state.policy.invitation_time())
  asked
}

fn end_overdue(edit state: State, now: Moment) {
  for id in state.seats.all().keys() {
    if state.seats.get(id)?.hand_back_by is some(deadline) and deadline <= now {
      end_as_refused(edit state, id, now)
    }
  }
}

fn end_as_refused(edit state: State, id: Str, now: Moment) {
  _ = state.seats.update(id, seat => { seat.hand_back_by = none })
  _ = state.volunteers.update(id, volunteer => { volunteer.spared_until = now + spared_time })
}

// Up to `wanted` finished testers who could all go at once. Those with an open request come first,
// so that requests don't move from one tester to another without need.
fn choose(state: State, tested: Set<Pair>, wanted: Size, now: Moment) -> List<Text> {
  listed = state.catalog().listed()
  var chosen = List<Text>(), staying = state.crowd()
  for has_request in [true, false] {
    for row in state.seats.all() {
      if chosen.size == wanted { return chosen }
      seat = row.value()
      if (seat.hand_back_by is not none) != has_request { continue }

      tester = state.holder(row.key())
      if tester.is_spared(now) or not is_finished(seat, tester.traits, listed, tested) { continue }
      if not staying.can_spare(tester.hours, state.policy.opponents) { continue }
      staying.remove(tester.hours)
      chosen.push(row.key())
    }
  }

  chosen
}

// Each of the chosen keeps their request or gets one with this deadline. The rest are cancelled.
fn set_requests(edit state: State, chosen: Set<Text>, deadline: Moment) {
  for id in state.seats.all().keys() {
    seat = state.seats.get(id) else panic("it was just listed")
    hand_back_by = if chosen.has(id) { some(seat.hand_back_by else deadline) } else { none }
    if hand_back_by != seat.hand_back_by { state.seats.put(id, Seat { ..seat, hand_back_by }) }
  }
}
