// What a tester's reports say about whether they'll cover their pairs. One who is behind or failing
// keeps their key, but mustn't keep others from being invited for those pairs.
//
// A function whose name ends in `_spec` is the rule that its namesake is proved to follow.
part unrecorded

import ./coverage { BuildNumber }
import ./state { Failure, Lag, Outcome, Seat, State }

const time_to_update = 72h

// When builds were replaced

// The build that came next after this one was published at that time.
pub spec fn was_replaced_at(state: State, build: BuildNumber, at: Moment) -> Bool {
  any next: BuildNumber {
    next > build and state.builds.row(next)?.at == at and every other: BuildNumber {
      if build < other < next { state.builds.row(other) is none }
    }
  }
}

pub spec fn is_newest(state: State, build: BuildNumber) -> Bool {
  every later: BuildNumber {
    if later > build { state.builds.row(later) is none }
  }
}

fn replaced_at(state: State, build: BuildNumber) -> Moment? {
  claim every at: Moment { (result == at) == was_replaced_at(state, build, at) }
  claim (result is none) == is_newest(state, build)

  next = try state.builds.all().after(build).limit(1).keys().first()
  state.builds.get(next)?.at
}

// Being behind

// By `now`, 72 hours have passed since one of the builds in this seat's lag was replaced.
pub spec fn lag_has_run_out(state: State, seat: Seat, now: Moment) -> Bool {
  any start: Moment { lag_start_spec(state, seat, start) and now >= start + 72h }
}

pub spec fn is_behind_spec(state: State, seat: Seat) -> Bool {
  seat.last_report is some(report) and lag_has_run_out(state, seat, report.at)
}

pub fn is_behind(state: State, seat: Seat) -> Bool {
  claim result == is_behind_spec(state, seat)

  report = seat.last_report else return false
  lag_start(state, seat) is some(start) and report.at >= start + time_to_update
}

// This seat's lag once its tester has reported that build.
pub fn lag_after(state: State, seat: Seat, build: BuildNumber) -> Lag {
  replaced = replaced_at(state, build) else return :caught_up
  :since(min(replaced, lag_start(state, seat) else replaced))
}

// Only a tester whose last report is of a replaced build has a lag that's running.
pub spec fn lags_are_of_replaced_builds(state: State) -> Bool {
  every id: Text {
    if state.seats.row(id) is some(seat) and seat.lag is :since(_) {
      seat.last_report is some(report)
        and state.builds.row(report.build) is not none
        and not is_newest(state, report.build)
    }
  }
}

// Failing

pub spec fn is_failing_spec(state: State, seat: Seat) -> Bool {
  (seat.failure is :on(_) or seat.last_report?.outcome == :could_not_play)
    and not is_behind_spec(state, seat)
}

// Neither the failure nor the last report is enough. Only the failure remembers a build that the
// tester couldn't play once they've played an older one. Only the last report shows that they
// couldn't play after a recall has cleared the failure, or if the seat doesn't record one.
pub fn is_failing(state: State, seat: Seat) -> Bool {
  claim result == is_failing_spec(state, seat)

  (seat.failure is :on(_) or seat.last_report?.outcome == :could_not_play)
    and not is_behind(state, seat)
}

// This seat's failure once its tester has made that report.
pub fn failure_after(state: State, seat: Seat, build: BuildNumber, outcome: Outcome) -> Failure {
  if failed_build(state, seat) is some(failed) and build < failed { return :on(failed) }
  if outcome is :played { :cleared } else { :on(build) }
}

pub spec fn failures_are_of_published_builds(state: State) -> Bool {
  every id: Text {
    if state.seats.row(id) is some(seat) and seat.failure is :on(build) {
      state.builds.row(build) is not none
    }
  }
}

// Recalls

// After a recall, a last report of the build that's newest again counts as one of the newest, and a
// failure on the recalled build is forgotten.
pub spec fn after_recall(state: State, seat: Seat?, recalled: BuildNumber) -> Seat? {
  was = try seat
  is_of_newest = was.last_report is some(report)
    and state.builds.row(report.build) is not none
    and is_newest(state, report.build)
  Seat {
    ..was,
    lag: if is_of_newest { :caught_up } else { was.lag },
    failure: if failure_rests_on_spec(was, recalled) { :cleared } else { was.failure },
  }
}

pub fn allow_for_recall(edit state: State, recalled: BuildNumber) {
  claim every id: Text {
    state.seats.row(id) == after_recall(state, (old state).seats.row(id), recalled)
  }

  claim state.seats.size() == (old state).seats.size()

  newest = state.newest_build()
  for (id, was) in state.seats.all().to_list() {
    reported = was.last_report?.build
    var seat = copy was
    if reported is not none and reported == newest { seat.lag = :caught_up }
    if failure_rests_on(was, recalled) { seat.failure = :cleared }
    if seat != was { state.seats.put(id, seat) }
  }
}
