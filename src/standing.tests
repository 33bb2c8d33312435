import server/saved_state
import ./builds
import ./seats
import ./state { Published, Report, Volunteer }
import ./traits { Traits }

const start = Moment.epoch()

// Builds 1, 2 and so on were published at these times. Asha has a key, with no lag recorded.
fn state_with(published: [Duration], last_report: Report? = none) -> State {
  var state = State {}
  for time in published { publish(edit state, time) }

  traits = Traits { phone: "redmi", language: "hi", network: "jio" }
  state.volunteers.insert("asha", Volunteer {
    contact: "asha",
    token_hash: "",
    traits,
    hours: [20],
  })

  state.seats.insert("asha", Seat { until: start, key: "key", last_report })
  state
}

fn publish(edit state: State, time: Duration) {
  state.builds.insert(state.builds.size() + 1, Published { changes: :everything, at: start + time })
}

fn asha_is_behind(state: State) -> Bool {
  is_behind(state, state.seats.get("asha") else panic("she keeps her key"))
}

fn is_behind_after(edit state: State, build: BuildNumber, time: Duration) -> Bool {
  seats.report(edit state, saved_state.fake_tx("asha", start + time), build, :played)
  asha_is_behind(state)
}

fn played(build: BuildNumber, time: Duration) -> Report {
  Report { build, outcome: :played, at: start + time }
}

test "the 72 hours count from the earliest replacement, until the newest build is reported" {
  var state = state_with([0h, 1h, 25h, 49h])
  expect not is_behind_after(edit state, 2, 50h)
  expect not is_behind_after(edit state, 1, 51h)
  expect not is_behind_after(edit state, 3, 73h - 1ms)
  expect is_behind_after(edit state, 3, 73h)
  expect not is_behind_after(edit state, 4, 73h)
  expect not is_behind_after(edit state, 3, 74h)
}

test "a key from an earlier release starts from its last report" {
  expect asha_is_behind(state_with([0h, 1h], played(1, 73h)))

  var lagging = state_with([0h, 1h, 70h], played(1, 2h))
  expect not asha_is_behind(lagging)
  expect not is_behind_after(edit lagging, 2, 73h - 1ms)
  expect is_behind_after(edit lagging, 2, 73h)

  // Build 1 was the newest when it was reported.
  var caught_up = state_with([0h, 1h, 70h], played(1, 30m))
  expect not is_behind_after(edit caught_up, 2, 73h)
}

test "a report of the newest build isn't held against a tester when the clock is set back" {
  var state = state_with([100h])
  expect not is_behind_after(edit state, 1, 101h)
  publish(edit state, 0h)
  expect not asha_is_behind(state)

  publish(edit state, 102h)
  expect not is_behind_after(edit state, 3, 103h)
}

test "a recall only catches a tester up once the build of their last report is the newest" {
  var state = state_with([0h, 1h, 2h])
  expect is_behind_after(edit state, 2, 80h) and is_behind_after(edit state, 1, 81h)
  builds.recall(edit state, 3)
  expect asha_is_behind(state)
  builds.recall(edit state, 2)
  expect not asha_is_behind(state)

  publish(edit state, 100h)
  expect not is_behind_after(edit state, 1, 172h - 1ms)
  expect is_behind_after(edit state, 1, 172h)
}

test "a tester who caught up stays so when the build that they reported is recalled" {
  var state = state_with([0h, 1h, 2h])
  expect is_behind_after(edit state, 1, 80h) and not is_behind_after(edit state, 3, 81h)
  builds.recall(edit state, 3)
  expect not asha_is_behind(state)
}

test "a recall catches up a key from an earlier release" {
  var state = state_with([0h, 1h], played(1, 73h))
  builds.recall(edit state, 2)
  publish(edit state, 1h)
  expect not asha_is_behind(state)
}

fn is_failing_after(edit state: State, build: BuildNumber, outcome: Outcome) -> Bool {
  seats.report(edit state, saved_state.fake_tx("asha", start + 10h), build, outcome)
  is_failing(state, state.seats.get("asha") else panic("she keeps her key"))
}

test "a tester is failing until they play the highest build that they couldn't, or a later one" {
  var state = state_with([0h, 1h, 2h, 3h])
  for build in each([3, 2], [2, 3]) { expect is_failing_after(edit state, build, :could_not_play) }

  expect is_failing_after(edit state, 1, :played) and is_failing_after(edit state, 2, :played)
  expect not is_failing_after(edit state, each(3, 4), :played)
  expect not is_failing_after(edit state, 1, :played)
}

test "a key from an earlier release is failing from its last report" {
  outcome = each(Outcome.all)
  var state = state_with([0h, 1h], Report { build: 2, outcome, at: start + 2h })
  expect is_failing_after(edit state, 1, :played) == (outcome is :could_not_play)
}

test "a key from an earlier release forgets a failure on a build that's recalled" {
  failed = Report { build: 2, outcome: :could_not_play, at: start + 2h }

  // The build was recalled before the upgrade, and its number may have been used again.
  var earlier = if each(true, false) {
    state_with([0h], failed)
  } else {
    state_with([0h, 3h], failed)
  }

  expect not is_failing_after(edit earlier, 1, :played)

  var later = state_with([0h, 1h], failed)
  builds.recall(edit later, 2)
  publish(edit later, 1h)
  expect not is_failing_after(edit later, 1, :played)
}
