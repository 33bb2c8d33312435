// What a tester's reports say about whether they'll cover their pairs.
import ./coverage { BuildNumber }
import ./state { Failure, Lag, Outcome, Seat, State }

const time_to_update = 72h

// The build that came next after this one was published at that time.
pub spec fn was_replaced_at(state: State, build: BuildNumber, at: Moment) -> Bool {
  any next: BuildNumber {
    next > build and state.builds.row(next)?.at == at and every other: BuildNumber {
      if build < other < next { state.builds.row(other) is none }
    }
  }
}

fn replaced_at(state: State, build: BuildNumber) -> Moment? {
  claim every at: Moment { (result == at) == was_replaced_at(state, build, at) }
  claim (result is none) == is_newest(state, build)

  next = try state.builds.all().after(build).limit(1).keys().first()
  state.builds.get(next)?.at
}

pub spec fn is_newest(state: State, build: BuildNumber) -> Bool {
  every later: BuildNumber {
    if later > build { state.builds.row(later) is none }
  }
}

// Only a tester whose last report is of a replaced build has a lag that's running.
pub spec fn lags_are_of_replaced_builds(state: State) -> Bool {
  every id: Text {
    if state.seats.row(id) is some(seat) and seat.lag is :since(_) {
      seat.last_report is some(report)
        and state.builds.row(report.build) is not none
        and not is_newest(state, report.build)
    }
  }
}

// By `now`, 72 hours have passed since one of the builds in this seat's lag was replaced.
pub spec fn lag_has_run_out(state: State, seat: Seat, now: Moment) -> Bool {
  match seat.lag {
    :caught_up => false
    :since(start) => now >= start + 72h
    :unrecorded => seat.last_report is some(report) and any start: Moment {
      was_replaced_at(state, report.build, start) and start <= report.at and now >= start + 72h
    }
  }
}

fn lag_start(state: State, seat: Seat) -> Moment? {
  claim every now: Moment {
    lag_has_run_out(state, seat, now) == (result is some(start) and now >= start + 72h)
  }

  match seat.lag {
    :caught_up => none
    :since(start) => start
    :unrecorded => {
      report = try seat.last_report
      start = try replaced_at(state, report.build)
      if start <= report.at { start } else { none }
    }
  }
}

// This seat's lag once its tester has reported that build.
pub fn lag_after(state: State, seat: Seat, build: BuildNumber) -> Lag {
  replaced = replaced_at(state, build) else return :caught_up
  :since(min(replaced, lag_start(state, seat) else replaced))
}

// The build that this seat's tester has yet to play, or play past. If that's unrecorded, it goes by
// their last report, unless that was of a build that has since been recalled.
fn failed_build(state: State, seat: Seat) -> BuildNumber? {
  match seat.failure {
    :cleared => none
    :on(build) => build
    :unrecorded => {
      report = try seat.last_report
      published = try state.builds.get(report.build)
      if report.outcome is :could_not_play and published.at <= report.at {
        report.build
      } else {
        none
      }
    }
  }
}

// This seat's failure once its tester has made that report.
pub fn failure_after(state: State, seat: Seat, build: BuildNumber, outcome: Outcome) -> Failure {
  if failed_build(state, seat) is some(failed) and build < failed { return :on(failed) }
  if outcome is :played { :cleared } else { :on(build) }
}

pub spec fn failures_are_of_published_builds(state: State) -> Bool {
  every id: Text {
    if state.seats.row(id) is some(seat) and seat.failure is :on(build) {
      state.builds.row(build) is not none
    }
  }
}

// After a recall, a last report of the build that's newest again counts as one of the newest, and a
// failure on the recalled build is forgotten.
pub spec fn after_recall(state: State, seat: Seat?, recalled: BuildNumber) -> Seat? {
  was = try seat
  is_of_newest = was.last_report is some(report)
    and state.builds.row(report.build) is not none
    and is_newest(state, report.build)
  is_forgotten = was.failure == :on(recalled)
    or (was.failure is :unrecorded and was.last_report?.build == recalled)
  Seat {
    ..was,
    lag: if is_of_newest { :caught_up } else { was.lag },
    failure: if is_forgotten { :cleared } else { was.failure },
  }
}

pub fn allow_for_recall(edit state: State, recalled: BuildNumber) {
  claim every id: Text {
    state.seats.row(id) == after_recall(state, (old state).seats.row(id), recalled)
  }

  newest = state.newest_build()
  for id in state.seats.all().keys() {
    was = state.seats.get(id) else panic("it was just listed")
    reported = was.last_report?.build
    var seat = copy was
    if reported is not none and reported == newest { seat.lag = :caught_up }
    if was.failure == :on(recalled) or (was.failure is :unrecorded and reported == recalled) {
      seat.failure = :cleared
    }

    if seat != was { state.seats.put(id, seat) }
  }
}

pub spec fn is_behind_spec(state: State, seat: Seat) -> Bool {
  seat.last_report is some(report) and lag_has_run_out(state, seat, report.at)
}

// A tester who doesn't catch up keeps their key, so they mustn't keep others from their pairs.
pub fn is_behind(state: State, seat: Seat) -> Bool {
  claim result == is_behind_spec(state, seat)

  report = seat.last_report else return false
  lag_start(state, seat) is some(start) and report.at >= start + time_to_update
}

pub spec fn is_failing_spec(state: State, seat: Seat) -> Bool {
  (seat.failure is :on(_) or seat.last_report?.outcome == :could_not_play)
    and not is_behind_spec(state, seat)
}

pub fn is_failing(state: State, seat: Seat) -> Bool {
  claim result == is_failing_spec(state, seat)

  (seat.failure is :on(_) or seat.last_report?.outcome == :could_not_play)
    and not is_behind(state, seat)
}
