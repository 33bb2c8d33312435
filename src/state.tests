// These tests break each rule on purpose. The routes never do, so nothing else would notice if a
// rule were weakened or removed.

const now = Moment.epoch() + 100h
const week = 24h * 7
const redmi = Traits { phone: "redmi", language: "hi", network: "jio" }
const galaxy = Traits { ..redmi, phone: "galaxy" }

// Three of four seats are taken. "night" is the only volunteer who doesn't play at 20:00.
fn sample_state() -> State {
  var state = State { policy: Policy { key_limit: 4 } }
  for id in ["active", "silent", "invited", "waiting", "spare", "night"] {
    hours: Hours = if id == "night" { [3] } else { [20] }
    state.volunteers.insert(id, Volunteer { contact: id, token_hash: id, traits: redmi, hours })
  }

  state.seats.insert("active", Seat { until: now + 1ms, key: "a", term: week })
  state.seats.insert("silent", Seat { until: now, key: "s", term: week })
  state.seats.insert("invited", Seat { until: now + 1ms, term: 48h })
  state.builds.insert(1, Published { changes: :everything, at: now })
  state
}

// Returns the name of the rule that this caller's edit breaks, or "".
fn broken_by(caller: Str, make_edit: fn(edit State)) -> Text {
  broken_from(sample_state(), caller, make_edit)
}

fn broken_from(before: State, caller: Str, make_edit: fn(edit State)) -> Text {
  role = if caller == "studio" { studio_role } else { volunteer_role }
  var after = copy before, tx = saved_state.fake_tx(caller, now, role)
  make_edit(edit after)
  saved_state.run_rules(before, after, edit tx)
  tx.broken_rule?.text() else ""
}

fn invite(edit state: State, ids: [Str]) {
  for id in ids { state.seats.insert(id, Seat { until: now + 48h, term: 48h }) }
}

fn set_seat(edit state: State, id: Str, until: Moment, key: Text?) {
  state.seats.put(id, Seat { until, key, term: if key is none { 48h } else { week } })
}

fn give_back(edit state: State, id: Str) {
  state.seats.remove(id)
  _ = state.volunteers.update(id, volunteer => { volunteer.rests_until = now + week })
}

fn save_play(edit state: State, id: Str, traits: Traits, build: BuildNumber, outcome: Outcome) {
  _ = state.seats.update(id, seat => {
    seat.last_report = Report { build, outcome, at: now }
    seat.until = now + week
  })

  coverage.add_play(edit state, traits, build)
}

test "the limit" {
  rule = "keys and invitations never exceed the limit"
  expect broken_by("", state => invite(edit state, ["waiting"])) == ""
  expect broken_by("", state => invite(edit state, ["waiting", "spare"])) == rule
  expect broken_by("studio", state => { state.policy.key_limit = 2 }) == rule
}

test "active testers" {
  rule = "an active tester is never dropped"
  expect broken_by("", state => state.seats.remove("silent")) == ""
  expect broken_by("active", state => give_back(edit state, "active")) == ""
  expect broken_by("active", state => state.seats.remove("active")) == rule
  expect broken_by("active", state => set_seat(edit state, "active", now + week, none)) == rule
  for caller in ["", "studio", "waiting"] {
    expect broken_by(caller, state => give_back(edit state, "active")) == rule
    expect broken_by(caller, state => state.seats.remove("active")) == rule
    expect broken_by(caller, state => set_seat(edit state, "active", now, "a")) == rule
    expect broken_by(caller, state => set_seat(edit state, "active", now + 1h, none)) == rule
  }
}

fn state_with_no_build() -> State {
  var state = sample_state()
  state.builds.remove(1)
  state
}

test "a tester whose deadline has passed while there's no build" {
  for caller in ["", "studio"] {
    expect broken_from(state_with_no_build(), caller, state => give_back(edit state, "silent"))
      == "an active tester is never dropped"
  }

  expect broken_from(state_with_no_build(), "silent", state => give_back(edit state, "silent"))
    == ""
}

test "only a build that ends a time with none renews other people's keys, and shortens none" {
  rule = "a deadline follows the policy"
  for (has_build, publishes, until, expected) in [
    (false, true, now + week, ""),
    (false, true, now + week + 1ms, rule),
    (false, false, now + week, rule),
    (true, true, now + week, rule),
  ] {
    before = if has_build { sample_state() } else { state_with_no_build() }
    expect broken_from(before, "studio", state => {
      if publishes {
        state.builds.insert(2, Published { changes: :everything, at: now })
      }

      set_seat(edit state, "silent", until, "s")
    }) == expected
  }

  var later = state_with_no_build()
  set_seat(edit later, "active", now + week + 1h, "a")
  expect broken_from(later, "studio", state => {
    state.builds.insert(2, Published { changes: :everything, at: now })
    set_seat(edit state, "active", now + week, "a")
  }) == rule
}

test "new keys" {
  rule = "a key comes from an open invitation"
  expect broken_by("invited", state => set_seat(edit state, "invited", now + week, "k")) == ""
  expect broken_by("studio", state => set_seat(edit state, "invited", now, "k")) == rule
  for id in ["waiting", "active"] {
    expect broken_by(id, state => set_seat(edit state, id, now, "k")) == rule
  }
}

test "lost invitations" {
  rule = "a lost invitation begins a rest"
  for caller in ["", "studio", "invited"] {
    expect broken_by(caller, state => state.seats.remove("invited")) == rule
    for (rest, expected) in [(48h, ""), (48h - 1ms, rule)] {
      expect broken_by(caller, state => {
        state.seats.remove("invited")
        _ = state.volunteers.update("invited", it => { it.rests_until = now + rest })
      }) == expected
    }
  }
}

test "deadlines" {
  rule = "a deadline follows the policy"
  for (off_by, expected) in [(0ms, ""), (1ms, rule), (-1ms, rule)] {
    (answer_by, report_by) = (now + 48h + off_by, now + week + off_by)
    expect broken_by("", state => set_seat(edit state, "waiting", answer_by, none)) == expected
    expect broken_by("invited", state => set_seat(edit state, "invited", report_by, "k"))
      == expected
    expect broken_by("active", state => set_seat(edit state, "active", report_by, "a")) == expected
  }

  // Nobody else can renew a key, and nobody can put off an invitation.
  expect broken_by("studio", state => set_seat(edit state, "active", now + week, "a")) == rule
  for until in [now, now + 48h, now + week] {
    expect broken_by("invited", state => set_seat(edit state, "invited", until, none)) == rule
  }
}

test "a deadline that's set while the clock is behind the last round" {
  var before = sample_state()
  before.last_round = now + 1h
  for (until, expected) in [(now + 1h + week, ""), (now + week, "a deadline follows the policy")] {
    expect broken_from(before, "active", state => set_seat(edit state, "active", until, "a"))
      == expected
  }
}

test "a short outage only puts off an invitation that was given less than twice as long" {
  rule = "a deadline follows the policy"
  for (has_key, term, expected) in [(false, 10h - 1ms, ""), (false, 10h, rule), (true, 4h, rule)] {
    var before = sample_state()
    before.last_round = now - 5h
    before.seats.put("invited", Seat { until: now, key: if has_key { "k" } else { none }, term })
    expect broken_from(before, "", state => {
      _ = state.seats.update("invited", seat => { seat.until = now + 5h })
    }) == expected
  }
}

test "a deadline that's too far off" {
  (dropped, off_policy) = ("an active tester is never dropped", "a deadline follows the policy")
  for (time_left, new_time_left, expected) in [
    (week + 6h + 1ms, week, ""),
    (week + 6h + 1ms, week - 1ms, dropped),
    (week + 6h + 1ms, week + 1ms, off_policy),
    (week + 6h, week, off_policy),
  ] {
    var before = sample_state()
    set_seat(edit before, "active", now + time_left, "a")
    expect broken_from(before, "", state => {
      set_seat(edit state, "active", now + new_time_left, "a")
    }) == expected
  }

  // A shorter term would let the next round bring the deadline forward.
  expect broken_by("", state => {
    _ = state.seats.update("active", seat => { seat.term = 1h })
  }) == off_policy
}

fn set_request(edit state: State, id: Str, deadline: Moment?) {
  _ = state.seats.update(id, seat => { seat.hand_back_by = deadline })
}

test "requests to hand a key back" {
  rule = "a request follows the policy"
  var before = sample_state()
  save_play(edit before, "active", redmi, 1, :played)
  for (id, time, expected) in [
    ("active", 48h, ""),
    ("active", 48h + 1ms, rule),
    ("active", 48h - 1ms, rule),
    ("silent", 48h, rule),
    ("invited", 48h, rule),
  ] {
    expect broken_from(before, "", state => {
      state.last_round = now
      set_request(edit state, id, now + time)
    }) == expected
  }

  expect broken_from(before, "active", state => set_request(edit state, "active", now + 48h))
    == rule

  set_request(edit before, "active", now + 1h)
  before.last_round = now
  expect broken_from(before, "", state => set_request(edit state, "active", none)) == ""
  expect broken_from(before, "", state => set_request(edit state, "active", now + 48h)) == rule
}

test "a tester who is asked can give their key up without a rest, and nobody else can take it" {
  var before = sample_state()
  set_request(edit before, "active", now)
  expect broken_from(before, "active", state => state.seats.remove("active")) == ""
  for caller in ["", "studio", "waiting"] {
    expect broken_from(before, caller, state => state.seats.remove("active"))
      == "an active tester is never dropped"
  }
}

test "plays" {
  rule = "a play comes from a tester's report"
  expect broken_by("active", state => save_play(edit state, "active", redmi, 1, :played)) == ""
  expect broken_by("active", state => save_play(edit state, "active", galaxy, 1, :played)) == rule
  expect broken_by("active", state => save_play(edit state, "active", redmi, 2, :played)) == rule
  expect broken_by("active", state => save_play(edit state, "active", redmi, 1, :could_not_play))
    == rule
  for id in ["invited", "waiting", "studio"] {
    expect broken_by(id, state => save_play(edit state, id, redmi, 1, :played)) == rule
  }
}

// Builds 1 to 4 are published, and the active tester has played these, in this order.
fn state_after_playing(played: [BuildNumber]) -> State {
  var state = sample_state()
  for number in 2..=4 {
    state.builds.insert(number, Published { changes: :everything, at: now })
  }

  for build in played { save_play(edit state, "active", redmi, build, :played) }

  state
}

test "each build that's played is kept once, in whatever order the plays come" {
  state = state_after_playing([2, 2, 4, 1, 2, 1, 4])
  expect state.plays.get(redmi) == 4 and state.earlier_plays.get(redmi) == some([2, 1])
}

test "earlier plays" {
  rule = "a play comes from a tester's report"
  before = state_after_playing([2])
  for (build, earlier, expected) in [(3, 2, ""), (1, 1, ""), (3, 1, rule), (1, 2, rule)] {
    expect broken_from(before, "active", state => {
      save_play(edit state, "active", redmi, build, :played)
      state.earlier_plays.put(redmi, [earlier])
    }) == expected
  }

  expect broken_from(before, "active", state => {
    save_play(edit state, "active", redmi, 3, :played)
    state.earlier_plays.remove(redmi)
  }) == rule

  expect broken_from(before, "studio", state => state.earlier_plays.put(redmi, [1])) == rule
}

test "volunteers' details" {
  for (caller, id, rule) in [
    ("waiting", "waiting", ""),
    ("active", "active", "a tester's traits stay the same"),
    ("active", "waiting", "only the studio may change that"),
    ("", "waiting", "only the studio may change that"),
  ] {
    expect broken_by(caller, state => {
      _ = state.volunteers.update(id, it => { it.traits = galaxy })
    }) == rule
  }
}

test "the studio's setup, and other people's seats" {
  rule = "only the studio may change that"
  expect broken_by("active", state => { state.policy.key_limit = 9 }) == rule
  expect broken_by("active", state => state.set_catalog(state.catalog())) == rule
  expect broken_by("active", state => give_back(edit state, "invited")) == rule
  expect broken_by("", state => state.builds.insert(2, Published { changes: :everything, at: now }))
    == rule
}

fn recall(edit state: State, number: BuildNumber) {
  state.builds.remove(number)
  coverage.forget_plays_of(edit state, number)
}

test "published builds" {
  rule = "a published build stays as it is"
  before = state_after_playing([])
  expect broken_from(before, "studio", state => recall(edit state, 4)) == ""
  expect broken_from(before, "studio", state => recall(edit state, 3)) == rule
  expect broken_from(before, "studio", state => {
    for number in [4, 3] { recall(edit state, number) }
  }) == rule

  for number in [3, 4] {
    expect broken_from(before, "studio", state => {
      state.builds.put(number, Published { changes: :only([]), at: now })
    }) == rule
  }

  for caller in ["", "active"] {
    expect broken_from(before, caller, state => recall(edit state, 4))
      == "only the studio may change that"
  }
}

test "plays after a recall" {
  rule = "a play comes from a tester's report"
  before = state_after_playing([2, 4, 1])
  expect broken_from(before, "studio", state => recall(edit state, 4)) == ""
  expect broken_from(before, "studio", state => coverage.forget_plays_of(edit state, 4)) == rule
  for wrong in [1, 3] {
    expect broken_from(before, "studio", state => {
      recall(edit state, 4)
      state.plays.put(redmi, wrong)
    }) == rule
  }

  expect broken_from(before, "studio", state => {
    recall(edit state, 4)
    state.earlier_plays.remove(redmi)
  }) == rule
}

fn catch_up(edit state: State, id: Str) {
  _ = state.seats.update(id, seat => { seat.lag = :caught_up })
}

test "seats after a recall" {
  rule = "a recall takes nobody's seat"
  for id in ["silent", "invited"] {
    expect broken_by("studio", state => {
      recall(edit state, 1)
      give_back(edit state, id)
    }) == rule
  }

  // A round could put this deadline off, after such an outage.
  var before = sample_state()
  before.last_round = now - 7h
  expect broken_from(before, "studio", state => {
    recall(edit state, 1)
    set_seat(edit state, "silent", now + 7h, "s")
  }) == rule

  expect broken_by("studio", state => {
    recall(edit state, 1)
    catch_up(edit state, "active")
  }) == ""

  expect broken_by("studio", state => catch_up(edit state, "active"))
    == "a seat's record is its holder's"
}

fn set_failure(edit state: State, id: Str, failure: Failure) {
  _ = state.seats.update(id, seat => { seat.failure = failure })
}

test "only a recall lets the studio change a tester's failure, and only to forget it" {
  var before = state_after_playing([])
  set_failure(edit before, "active", :on(4))
  for (is_recall, failure, is_allowed) in [
    (true, Failure.cleared, true),
    (true, Failure.on(3), false),
    (false, Failure.cleared, false),
  ] {
    expect broken_from(before, "studio", state => {
      if is_recall { recall(edit state, 4) }
      set_failure(edit state, "active", failure)
    }) == if is_allowed { "" } else { "a seat's record is its holder's" }
  }
}

test "a seat's record only changes with its holder's own report" {
  rule = "a seat's record is its holder's"
  field = each("key", "last_report", "lag", "failure")
  for (caller, until, expected) in [
    ("", now, rule),
    ("studio", now, rule),
    ("silent", now, rule),
    ("silent", now + week, if field == "key" { "a deadline follows the policy" } else { "" }),
  ] {
    expect broken_by(caller, state => {
      _ = state.seats.update("silent", seat => {
        seat.until = until
        match field {
          "key" => seat.key = none
          "last_report" => seat.last_report = Report { build: 1, outcome: :played, at: now }
          "lag" => seat.lag = :caught_up
          else => seat.failure = :cleared
        }
      })
    }) == expected
  }
}

test "who holds a seat" {
  rule = "every seat has a volunteer"
  expect broken_by("", state => invite(edit state, ["nobody"])) == rule
  expect broken_by("invited", state => state.volunteers.remove("invited")) == rule
}

test "opponents" {
  rule = "nobody is invited without opponents"
  expect broken_by("", state => invite(edit state, ["night"])) == rule
  for (opponents, expected) in [(3, ""), (4, rule)] {
    expect broken_by("studio", state => {
      state.policy.opponents = opponents
      invite(edit state, ["waiting"])
    }) == expected
  }
}
