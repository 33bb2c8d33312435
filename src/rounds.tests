import server/saved_state
import ./state { Published }
import ./traits { Catalog, Traits }

const start = Moment.epoch()

// These people all have the same traits and hours, so only two are ever needed.
fn state_with(ids: [Str]) -> State {
  var state = State {}
  state.set_catalog(Catalog { phones: ["redmi"], languages: ["hi"], networks: ["jio"] })
  state.policy.opponents = 1
  state.builds.insert(1, Published { changes: :everything, at: start })
  traits = Traits { phone: "redmi", language: "hi", network: "jio" }
  for id in ids {
    state.volunteers.insert(id, Volunteer { contact: id, token_hash: id, traits, hours: [20] })
  }

  state
}

// Runs a round as if the service had been up all along.
fn run_at(edit state: State, now: Moment) -> Round {
  state.last_round = now
  run(edit state, now)
}

test "a seat is withdrawn at its deadline, and not before" {
  var state = state_with(["a", "b"])
  expect run_at(edit state, start).invited == ["a", "b"]
  expect run_at(edit state, start + 48h - 1ms) == Round { withdrawn: [], invited: [] }
  expect run_at(edit state, start + 48h) == Round { withdrawn: ["a", "b"], invited: [] }
}

test "an invitation can't be accepted at its deadline, even if no round has run" {
  var state = state_with(["a", "b"])
  _ = run_at(edit state, start)
  seats.accept(edit state, saved_state.fake_tx("a", start + 48h - 1ms), "key a")
  expect seats.accept(edit state, saved_state.fake_tx("b", start + 48h), "key b") fails _
}

test "after a rest, someone who let a seat go unused comes after those who haven't" {
  var state = state_with(["a", "b", "c"])
  _ = run_at(edit state, start)
  expect run_at(edit state, start + 48h).invited == []
  expect run_at(edit state, start + 48h + 24h * 14).invited == ["c", "a"]
}

test "a gap between rounds moves the deadlines only if it is over six hours" {
  var state = state_with(["a", "b"])
  _ = run(edit state, start)
  _ = run(edit state, start + 6h)
  expect state.seats.get("a")?.until == start + 48h
  _ = run(edit state, start + 12h + 1ms)
  expect state.seats.get("a")?.until == start + 54h + 1ms
}

test "a clock that is set back by over six hours leaves each seat the time that it was given" {
  var state = state_with(["a", "b"])
  _ = run(edit state, start + 24h)
  state.policy.invitation_hours = 1
  _ = run(edit state, start + 18h)
  expect state.seats.get("a")?.until == start + 72h
  _ = run(edit state, start + 18h - 1ms)
  expect state.seats.get("a")?.until == start + 66h - 1ms
}

test "a clock that is set back withdraws nothing" {
  var state = state_with(["a", "b"])
  _ = run(edit state, start + 24h * 30)
  expect run(edit state, start) == Round { withdrawn: [], invited: [] }
}
