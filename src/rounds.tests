import tasks
import server/saved_state
import ./coverage { Changes }
import ./overview
import ./seats
import ./state { Published, Report }
import ./traits { Catalog, Kind, Name, Traits }

const start = Moment.epoch()
const quiet_round = Round { withdrawn: [], invited: [], asked: [], shortfall: 0 }

// These people all have the same traits and hours, so only two are ever needed.
fn state_with(ids: [Str]) -> State {
  var state = State {}
  state.set_catalog(Catalog { phones: ["redmi"], languages: ["hi"], networks: ["jio"] })
  state.policy.opponents = 1
  state.builds.insert(1, Published { changes: :everything, at: start })
  traits = Traits { phone: "redmi", language: "hi", network: "jio" }
  for id in ids {
    state.volunteers.insert(id, Volunteer { contact: id, token_hash: id, traits, hours: [20] })
  }

  state
}

// Runs a round as if the service had been up all along.
fn run_at(edit state: State, now: Moment) -> Round {
  state.last_round = now
  run(edit state, now)
}

test "a seat is withdrawn at its deadline, and not before" {
  var state = state_with(["a", "b"])
  expect run_at(edit state, start).invited == ["a", "b"]
  expect run_at(edit state, start + 48h - 1ms) == quiet_round
  expect run_at(edit state, start + 48h) == Round { ..quiet_round, withdrawn: ["a", "b"] }
}

test "an invitation can't be accepted at its deadline, even if no round has run" {
  var state = state_with(["a", "b"])
  _ = run_at(edit state, start)
  seats.accept(edit state, saved_state.fake_tx("a", start + 48h - 1ms), "key a")
  expect seats.accept(edit state, saved_state.fake_tx("b", start + 48h), "key b") fails _
}

test "after a rest, someone who let a seat go unused comes after those who haven't" {
  var state = state_with(["a", "b", "c"])
  _ = run_at(edit state, start)
  expect run_at(edit state, start + 48h).invited == []
  expect run_at(edit state, start + 48h + 24h * 14).invited == ["c", "a"]
}

test "those who handed back come first in order of enrolment, even if they once let a seat lapse" {
  var state = state_with(["a", "b", "c", "d"])
  for id in ["d", "c"] {
    _ = state.volunteers.update(id, volunteer => {
      volunteer.has_lapsed = id == "c"
      volunteer.rests_until = start + 1h  // as if the clock had been set back since a rest ended
    })

    state.seats.insert(id, Seat { until: start + 1h, key: id, hand_back_by: start })
    handbacks.hand_back(edit state, saved_state.fake_tx(id, start))
  }

  expect run_at(edit state, start).invited == ["c", "d"]
}

test "a gap between rounds moves the deadlines only if it is over six hours" {
  var state = state_with(["a", "b"])
  _ = run(edit state, start)
  _ = run(edit state, start + 6h)
  expect state.seats.get("a")?.until == start + 48h
  _ = run(edit state, start + 12h + 1ms)
  expect state.seats.get("a")?.until == start + 54h + 1ms
}

test "a clock that is set back by over six hours leaves each seat the time that it was given" {
  var state = state_with(["a", "b"])
  _ = run(edit state, start + 24h)
  state.policy.invitation_hours = 1
  _ = run(edit state, start + 18h)
  expect state.seats.get("a")?.until == start + 72h
  _ = run(edit state, start + 18h - 1ms)
  expect state.seats.get("a")?.until == start + 66h - 1ms
}

test "a clock that is set back withdraws nothing" {
  var state = state_with(["a", "b"])
  _ = run(edit state, start + 24h * 30)
  expect run(edit state, start) == quiet_round
}

// Builds are kept unless they're recalled, so whatever reads them mustn't hold them all at once.
test "the memory that rounds and reports need doesn't grow with the number of builds" {
  names = List.filled_by(8, number => Name("{number}".pad_start(80, 'x')))
  kind = each(none, some(Kind.phone), some(Kind.language), some(Kind.network))
  changes = kind.map(it => Changes.only(traits.of_kind(it, names))) else :everything
  var state = state_with(["a", "b", "c"])
  for number in 2..=10_000 {
    state.builds.insert(number, Published { changes, at: start })
  }

  state.seats.insert("a", Seat {
    until: start + 1h,
    key: "key",
    last_report: Report { build: 1, outcome: :played, at: start },
  })

  coverage.add_play(edit state, state.holder("a").traits, 10_000)
  tasks.isolated(limits: tasks.Limits { memory: 128 << 10 }, () => {
    expect invitees.choose(state, coverage.tested_pairs(state), 499, start) == ["b"]
    expect overview.coverage_report(state).tested == 3
    expect overview.testers(state).live_keys == 1
  })
}
