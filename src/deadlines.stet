// When keys and invitations run out: setting their deadlines, moving them and enforcing them.
import ./coverage { BuildNumber }
import ./state { Seat, State, Volunteer }

// A longer gap between rounds means that the service was down, or couldn't save. For an invitation,
// so does one of over half its term.
const outage_time = 6h

// A deadline may be this much further off than its seat's term before the clock is taken to have
// been wrong.
const clock_allowance = 6h

// Without a rest, the next round would invite the same person again.
const rest_time = 24h * 14

// Setting deadlines

pub fn new_invitation(state: State, now: Moment) -> Seat {
  term = state.policy.invitation_time()
  Seat { until: now + term, term }
}

pub spec fn is_full_term(seat: Seat, state: State, now: Moment) -> Bool {
  seat.term == 24h * state.policy.silence_days
    and seat.until == max(now, state.last_round else now) + seat.term
}

// The deadline of a key that's accepted, reported with or renewed now. A clock that's behind the
// last round may be about to jump forward again, and no round would have seen that it was wrong.
pub fn end_of_full_term(state: State, now: Moment) -> Moment {
  max(now, state.last_round else now) + state.policy.silence_time()
}

spec fn renewed(state: State, seat: Seat?, now: Moment) -> Seat? {
  was = try seat
  term = state.policy.silence_time()
  until = max(now, state.last_round else now) + term
  if was.key is not none and was.until < until { Seat { ..was, until, term } } else { was }
}

// Gives every tester a full term from now, unless they have longer.
pub fn renew_keys(edit state: State, now: Moment) {
  claim every id: Text {
    state.seats.row(id) == renewed(old state, (old state).seats.row(id), now)
  }

  claim state.seats.size() == (old state).seats.size()

  term = state.policy.silence_time()
  until = end_of_full_term(state, now)
  for (id, seat) in state.seats.all().to_list() {
    if seat.key is not none and seat.until < until {
      state.seats.put(id, Seat { ..seat, until, term })
    }
  }
}

// Moving deadlines

// How much of the time before a round counts as an outage for this seat.
pub spec fn downtime(state: State, seat: Seat, now: Moment) -> Duration {
  gap = now - (state.last_round else now)
  if gap > 6h or (seat.key is none and gap * 2 > seat.term) { gap } else { 0s }
}

pub spec fn rescheduled(state: State, id: Text, now: Moment) -> Seat? {
  was = try state.seats.row(id)
  delay = downtime(state, was, now)
  is_too_far = was.until + delay > now + was.term + 6h
  Seat { ..was, until: if is_too_far { now + was.term } else { was.until + delay } }
}

// Nobody could report or accept during an outage, so that time doesn't count against them. A clock
// that was wrong looks like an outage too, so a deadline that's well beyond a full term from now is
// brought back to that.
pub fn reschedule(edit state: State, now: Moment) {
  claim every id: Text { state.seats.row(id) == rescheduled(old state, id, now) }

  claim state.last_round == now and state.seats.size() == (old state).seats.size()

  gap = now - (state.last_round else now)
  state.last_round = now
  for (id, seat) in state.seats.all().to_list() {
    is_outage = gap > outage_time or (seat.key is none and gap * 2 > seat.term)
    var until = if is_outage { seat.until + gap } else { seat.until }
    if until > now + seat.term + clock_allowance { until = now + seat.term }
    if until != seat.until { state.seats.put(id, Seat { ..seat, until }) }
  }
}

// Enforcing deadlines

// No key runs out while there's no build to report.
pub spec fn can_run_out(state: State, seat: Seat) -> Bool {
  seat.key is none or any number: BuildNumber { state.builds.row(number) is not none }
}

// Withdraws the keys of silent testers, and the invitations that nobody answered.
pub fn withdraw_unused(edit state: State, now: Moment) -> List<Text> {
  claim every id: Text {
    result.has(id)
      == ((old state).seats.row(id) is some(seat)
        and can_run_out(old state, seat)
        and seat.until <= now)
  }

  claim every id: Text {
    state.seats.row(id) == if result.has(id) { none } else { (old state).seats.row(id) }
  }

  claim every id: Text {
    if result.has(id) and (old state).volunteers.row(id) is some(volunteer) {
      state.volunteers.row(id)
        == Volunteer { ..volunteer, rests_until: now + 24h * 14, has_lapsed: true }
    } else {
      state.volunteers.row(id) == (old state).volunteers.row(id)
    }
  }

  can_report = state.newest_build() is not none
  var withdrawn = List<Text>()
  for (id, seat) in state.seats.all().to_list() {
    if now < seat.until or (seat.key is not none and not can_report) { continue }
    release(edit state, id, now)
    _ = state.volunteers.update(id, volunteer => { volunteer.has_lapsed = true })
    withdrawn.push(id)
  }

  withdrawn
}

// Frees the seat, and begins its holder's rest.
pub fn release(edit state: State, id: Str, now: Moment) {
  state.seats.remove(id)
  _ = state.volunteers.update(id, volunteer => { volunteer.rests_until = now + rest_time })
}
