// What happens to a seat, which is an open invitation or a live key, between rounds.
import error
import server/saved_state { Tx }
import ./coverage { BuildNumber }
import ./deadlines
import ./handbacks
import ./standing
import ./state { Outcome, Policy, Report, Seat, State }

// Turns the caller's invitation into this key. Someone who already has a key keeps it as it is.
pub fn accept(edit state: State, tx: Tx, key: Str) {
  spec was = (old state).seats.row(tx.user_id)
  claim succeeds == (was is some(seat) and (seat.key is not none or tx.now < seat.until))
  claim if succeeds {
    state.seats.row(tx.user_id) is some(seat)
      and if was?.key is none {
        seat.key == key and seat.last_report is none and deadlines.is_full_term(seat, state, tx.now)
      } else {
        was == seat
      }
  }

  seat = state.seats.get(tx.user_id) else fail no_invitation()
  if seat.key is not none { return }
  if tx.now >= seat.until { fail no_invitation() }
  term = state.policy.silence_time()
  state.seats.put(tx.user_id, Seat { until: deadlines.end_of_full_term(state, tx.now), key, term })
}

fn no_invitation() -> error.Error {
  error.conflict("You have no open invitation.", code: "not_invited")
}

// Any report shows that the caller is active, but only a play is evidence for their pairs.
pub fn report(edit state: State, tx: Tx, build: BuildNumber, outcome: Outcome) {
  claim if succeeds {
    state.seats.row(tx.user_id) is some(seat)
      and seat.key is not none
      and deadlines.is_full_term(seat, state, tx.now)
      and seat.last_report == Report { build, outcome, at: tx.now }
  }

  claim succeeds
    == ((old state).seats.row(tx.user_id)?.key is not none and state.builds.row(build) is not none)
  claim if succeeds and outcome is :played {
    state.volunteers.row(tx.user_id) is some(tester)
      and coverage.newest_play(state, tester.traits) is some(newest)
      and newest >= build
  }

  // Reporting the newest build clears every earlier one. Reporting any other adds to them, so it
  // never buys the tester more time.
  claim if succeeds
      and (old state).seats.row(tx.user_id) is some(was)
      and state.seats.row(tx.user_id) is some(renewed) {
    every time: Moment {
      standing.lag_has_run_out(state, renewed, time)
        == (not standing.is_newest(old state, build)
          and (standing.lag_has_run_out(old state, was, time) or any start: Moment {
            standing.was_replaced_at(old state, build, start) and time >= start + 72h
          }))
    }
  }

  seat = state.seats.get(tx.user_id) else fail no_key()
  if seat.key is none { fail no_key() }
  if not state.builds.has(build) {
    fail error.bad_request("That build hasn't been published.", code: "unknown_build")
  }

  term = state.policy.silence_time()
  state.seats.put(tx.user_id, Seat {
    ..seat,
    until: deadlines.end_of_full_term(state, tx.now),
    term,
    last_report: Report { build, outcome, at: tx.now },
    lag: standing.lag_after(state, seat, build),
    failure: standing.failure_after(state, seat, build, outcome),
  })

  if outcome is :played {
    coverage.add_play(edit state, state.holder(tx.user_id).traits, build)
  }
}

// Proves that no reports of older builds hide that a tester couldn't play. Nobody is kept from the
// pairs of one who is failing or behind. Nothing calls this.
pub fn falling_back_hides_no_failure(
  edit state: State,
  tx: Tx,
  failed: BuildNumber,
  later_reports: [(BuildNumber, Outcome)],
) {
  claim if succeeds {
    state.seats.row(tx.user_id) is some(seat)
      and (standing.is_failing_spec(state, seat) or standing.is_behind_spec(state, seat))
  }

  report(edit state, tx, failed, :could_not_play)
  for (build, outcome) in later_reports {
    invariant state.seats.row(tx.user_id)?.failure is some(:on(highest)) and highest >= failed

    if build < failed { report(edit state, tx, build, outcome) }
  }
}

fn no_key() -> error.Error { error.conflict("You have no live key.", code: "no_key") }

// Declines the caller's invitation, or gives back their key. If they were asked for it, that counts
// as handing it back.
pub fn give_up(edit state: State, tx: Tx) {
  claim succeeds == ((old state).seats.row(tx.user_id) is not none)
  claim state.seats.row(tx.user_id) is none
  claim if succeeds and state.volunteers.row(tx.user_id) is some(volunteer) {
    if handbacks.request_of(old state, tx.user_id) is none {
      volunteer.rests_until == tx.now + 24h * 14
    } else {
      volunteer.rests_until is none and volunteer.has_handed_back
    }
  }

  if not state.seats.has(tx.user_id) { fail no_invitation() }
  if handbacks.is_asked(state, tx.user_id) { return handbacks.hand_back(edit state, tx) }
  deadlines.release(edit state, tx.user_id, tx.now)
}

pub fn set_policy(edit state: State, policy: Policy) {
  if policy.key_limit < state.seats.size() {
    fail error.conflict(
      "More keys and invitations than that are out. Pause invitations until there are fewer.",
      code: "limit_in_use",
    )
  }

  state.policy = policy
}
