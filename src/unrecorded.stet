// Reads a seat's lag and failure, so that no other code has to know that they may be `:unrecorded`.
// They are until the first report, and in a seat that an older release saved. The last report, if
// there is one, then stands in for all of the tester's reports.
part of standing

spec fn lag_start_spec(state: State, seat: Seat, start: Moment) -> Bool {
  match seat.lag {
    :caught_up => false
    :since(recorded) => start == recorded
    :unrecorded => seat.last_report is some(report)
      and was_replaced_at(state, report.build, start)
      and start <= report.at
  }
}

// When the tester's 72 hours began, if they're running.
fn lag_start(state: State, seat: Seat) -> Moment? {
  claim every start: Moment { (result == start) == lag_start_spec(state, seat, start) }

  match seat.lag {
    :caught_up => none
    :since(start) => start
    :unrecorded => {
      report = try seat.last_report
      start = try replaced_at(state, report.build)
      if start <= report.at { start } else { none }
    }
  }
}

// The build that the tester has yet to play, or play past. A last report doesn't stand in if its
// build has since been recalled.
fn failed_build(state: State, seat: Seat) -> BuildNumber? {
  match seat.failure {
    :cleared => none
    :on(build) => build
    :unrecorded => {
      report = try seat.last_report
      published = try state.builds.get(report.build)
      if report.outcome is :could_not_play and published.at <= report.at {
        report.build
      } else {
        none
      }
    }
  }
}

spec fn failure_rests_on_spec(seat: Seat, build: BuildNumber) -> Bool {
  seat.failure == :on(build) or (seat.failure is :unrecorded and seat.last_report?.build == build)
}

// Whether the failure, or the report that stands in for it, is of this build.
fn failure_rests_on(seat: Seat, build: BuildNumber) -> Bool {
  claim result == failure_rests_on_spec(seat, build)

  match seat.failure {
    :cleared => false
    :on(failed) => failed == build
    :unrecorded => seat.last_report?.build == build
  }
}
