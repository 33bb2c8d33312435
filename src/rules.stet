// The rules that every change has to pass, whichever route or job makes it. One that breaks a rule
// saves nothing, and the log names the first that it broke. The functions below are in the order of
// `rules`.
part of state

pub State is saved_state.Stored {
  keeps_jobs = true

  fn rules(before: State, after: State, edit tx: Tx) {
    // A new table won't compile until it's listed here.
    State {
      catalogs: _,
      volunteers: _,
      builds: _,
      plays: _,
      earlier_plays: _,
      seats,
      policy,
      last_round: _,
      probes: _,
    } = after

    // The limit. With `starts_within_limit`, this proves it for every state that can be reached.
    is_within_limit = seats.size() <= policy.key_limit
    tx.guard_rule("keys and invitations never exceed the limit", is_within_limit)
    if not tx.skips_proof {
      proved require if before.seats.size() <= before.policy.key_limit { is_within_limit }
    }

    // Builds and plays
    kept_builds = tx.keeps_rule("a published build stays as it is", keeps_builds(before, after))
    proved require kept_builds

    kept_plays =
      tx.keeps_rule("a play comes from a tester's report", plays_are_reported(before, after, tx))
    proved require kept_plays

    // Invitations
    are_held = seats_are_held(before, after)
    tx.guard_rule("every seat has a volunteer", are_held)
    if are_held {
      tx.guard_rule("nobody is invited without opponents", newcomers_have_opponents(before, after))
    }

    kept_rests = tx.keeps_rule("a lost invitation begins a rest", invitees_rest(before, after, tx))
    proved require kept_rests

    // Keys
    kept_keys =
      tx.keeps_rule("a key comes from an open invitation", keys_are_accepted(before, after, tx))
    proved require kept_keys

    kept_testers =
      tx.keeps_rule("an active tester is never dropped", keeps_active_testers(before, after, tx))
    proved require kept_testers

    kept_traits =
      tx.keeps_rule("a tester's traits stay the same", keeps_testers_traits(before, after))
    proved require kept_traits

    // The parts of a seat
    kept_deadlines =
      tx.keeps_rule("a deadline follows the policy", deadlines_follow_policy(before, after, tx))
    proved require kept_deadlines

    kept_requests =
      tx.keeps_rule("a request follows the policy", requests_follow_policy(before, after, tx))
    proved require kept_requests

    kept_records =
      tx.keeps_rule("a seat's record is its holder's", records_are_the_holders(before, after, tx))
    proved require kept_records

    // Recalls
    kept_seats = tx.keeps_rule("a recall takes nobody's seat", recall_keeps_seats(before, after))
    proved require kept_seats

    // Callers
    tx.guard_rule("only the studio may change that", is_callers_to_change(before, after, tx))

    // What the claims about builds assume of the stored data. It's proved, and never tested.
    if not tx.skips_proof {
      proved require if coverage.plays_are_in_order(before) { coverage.plays_are_in_order(after) }
      proved require if standing.lags_are_of_replaced_builds(before) {
        standing.lags_are_of_replaced_builds(after)
      }

      proved require if standing.failures_are_of_published_builds(before) {
        standing.failures_are_of_published_builds(after)
      }
    }
  }

  // A token may be replaced while a request that used it is still running.
  fn check_caller(self, user: saved_state.AppUser, _now: Moment) {
    token_hash = user.key_hash else return
    if @volunteers.get(user.id)?.token_hash != token_hash {
      fail error.new(401, code: "token_revoked")
    }
  }
}

pub proof fn starts_within_limit() { claim State {}.seats.size() <= State {}.policy.key_limit }

pub proof fn starts_with_no_plays() { claim coverage.plays_are_in_order(State {}) }

pub proof fn starts_with_no_lags() { claim standing.lags_are_of_replaced_builds(State {}) }

pub proof fn starts_with_no_failures() { claim standing.failures_are_of_published_builds(State {}) }

// Builds and plays

// The only change to a published build is that the newest may be recalled.
fn keeps_builds(before: State, after: State) -> Bool {
  after.builds.all_changes(before.builds, (number, was, build) => {
    was is none or (build is none and before.newest_build() == number)
  })
}

// The newest play of a set of traits gives way to a later one, and is then kept as earlier. Or its
// build is recalled, and the newest of the earlier ones takes its place.
fn plays_are_reported(before: State, after: State, tx: Tx) -> Bool {
  after.plays.all_changes(before.plays, (traits, old_build, new_build) => {
    if old_build is some(was) and is_recalled(before, after, was) {
      return new_build == earlier_plays_of(before, traits).max()
    }

    build = new_build else return false
    if reported_play(after, tx, traits) != build { return false }
    was = old_build else return true
    was < build and earlier_plays_of(after, traits).has(was)
  })
    and after.earlier_plays.all_changes(before.earlier_plays, (traits, _, _) => {
      was = before.plays.get(traits) else return false
      if is_recalled(before, after, was) {
        newest = after.plays.get(traits) else return false
        return earlier_plays_of(after, traits)
          == earlier_plays_of(before, traits).filter(build => build != newest)
      }

      build = reported_play(after, tx, traits) else return false
      earlier_plays_of(after, traits) == earlier_plays_of(before, traits) + [min(was, build)]
    })
}

fn earlier_plays_of(state: State, traits: Traits) -> List<BuildNumber> {
  state.earlier_plays.get(traits) else []
}

// The published build that the caller says they played, if they have a key and these traits.
fn reported_play(state: State, tx: Tx, traits: Traits) -> BuildNumber? {
  seat = try state.seats.get(tx.user_id)
  report = try seat.last_report
  is_play = seat.key is not none
    and state.volunteers.get(tx.user_id)?.traits == traits
    and state.builds.has(report.build)
    and report.outcome is :played
  if is_play { report.build } else { none }
}

fn is_recalled(before: State, after: State, number: BuildNumber) -> Bool {
  before.builds.has(number) and not after.builds.has(number)
}

// Invitations

fn seats_are_held(before: State, after: State) -> Bool {
  after.seats.all_changes(before.seats, (id, _, _) => is_held_or_free(after, id))
    and after.volunteers.all_changes(before.volunteers, (id, _, _) => is_held_or_free(after, id))
}

fn is_held_or_free(state: State, id: Str) -> Bool {
  state.volunteers.has(id) or not state.seats.has(id)
}

fn newcomers_have_opponents(before: State, after: State) -> Bool {
  // Counting the crowd reads every seat, and most changes add none.
  if after.seats.all_changes(before.seats, (_, old_seat, _) => old_seat is not none) { return true }

  crowd = after.crowd()
  after.seats.all_changes(before.seats, (id, old_seat, _) => {
    old_seat is not none or crowd.has_opponents_for(after.holder(id).hours, after.policy.opponents)
  })
}

// Otherwise the next round could invite them afresh, and they could hold a seat for good.
fn invitees_rest(before: State, after: State, tx: Tx) -> Bool {
  shortest_rest = min(1h * after.policy.invitation_hours, 24h * 14)
  after.seats.all_changes(before.seats, (id, old_seat, new_seat) => {
    was = old_seat else return true
    is_tester = was.key is not none or was.hand_back_by is not none  // Only testers are asked.
    if is_tester or new_seat is not none { return true }
    volunteer = after.volunteers.get(id) else return true
    volunteer.rests_until is some(end) and end >= tx.now + shortest_rest
  })
}

// Keys

fn keys_are_accepted(before: State, after: State, tx: Tx) -> Bool {
  after.seats.all_changes(before.seats, (id, old_seat, new_seat) => {
    if new_seat?.key is none or new_seat?.key == old_seat?.key { return true }
    id == tx.user_id and old_seat is some(was) and was.key is none and tx.now < was.until
  })
}

// Nobody is silent while there's no build to report, whatever their deadline is.
fn keeps_active_testers(before: State, after: State, tx: Tx) -> Bool {
  after.seats.all_changes(before.seats, (id, old_seat, new_seat) => {
    was = old_seat else return true
    is_silent = was.until <= tx.now and before.newest_build() is not none
    if was.key is none or is_silent { return true }
    seat = new_seat else return id == tx.user_id and has_stepped_down(after, id, was, tx.now)
    seat.key == was.key and (seat.until >= min(was.until, tx.now + was.term) or id == tx.user_id)
  })
}

// Someone who gives back their key begins a rest, unless they were asked to or leave for good.
fn has_stepped_down(state: State, id: Str, seat: Seat, now: Moment) -> Bool {
  volunteer = state.volunteers.get(id) else return true
  volunteer.is_resting(now) or seat.hand_back_by is not none
}

// Otherwise one tester could go through the catalog, and cover every pair.
fn keeps_testers_traits(before: State, after: State) -> Bool {
  after.volunteers.all_changes(before.volunteers, (id, was, volunteer) => {
    was is none or was?.traits == volunteer?.traits or after.seats.get(id)?.key is none
  })
}

// The parts of a seat

// Each event that may set or move a deadline has a function below. They don't call deadlines.stet,
// `invitation_time` or `silence_time`, or a slip there would change the rule too.
fn deadlines_follow_policy(before: State, after: State, tx: Tx) -> Bool {
  after.seats.all_changes(before.seats, (id, old_seat, new_seat) => {
    seat = new_seat else return true
    was = old_seat else return is_newly_invited(after, tx, seat)
    (seat.until == was.until and seat.term == was.term)
      or is_accepted_or_reported(before, after, tx, id, seat)
      or is_renewed_by_first_build(before, after, tx, was, seat)
      or is_rescheduled_by_round(before, tx, was, seat)
  })
}

fn is_newly_invited(after: State, tx: Tx, seat: Seat) -> Bool {
  seat.term == 1h * after.policy.invitation_hours and seat.until == tx.now + seat.term
}

fn is_accepted_or_reported(before: State, after: State, tx: Tx, id: Str, seat: Seat) -> Bool {
  id == tx.user_id and is_key_with_full_term(before, after, tx, seat)
}

// A build that ends a time with none may put a key's deadline off, and leaves any request alone.
fn is_renewed_by_first_build(before: State, after: State, tx: Tx, was: Seat, seat: Seat) -> Bool {
  is_key_with_full_term(before, after, tx, seat)
    and seat.until > was.until
    and seat.hand_back_by == was.hand_back_by
    and before.newest_build() is none
    and after.newest_build() is not none
}

// A round puts a deadline off by an outage, or starts its term again after a wrong clock.
fn is_rescheduled_by_round(before: State, tx: Tx, was: Seat, seat: Seat) -> Bool {
  gap = tx.now - (before.last_round else tx.now)
  is_outage = gap > 6h or (was.key is none and gap * 2 > was.term)
  postponed = if is_outage { was.until + gap } else { was.until }
  is_too_far = postponed > tx.now + was.term + 6h
  seat.term == was.term and seat.until == if is_too_far { tx.now + was.term } else { postponed }
}

fn is_key_with_full_term(before: State, after: State, tx: Tx, seat: Seat) -> Bool {
  seat.key is not none
    and seat.term == 24h * after.policy.silence_days
    and seat.until == max(tx.now, before.last_round else tx.now) + seat.term
}

// Only a round opens a request, for a tester who has reported, and its deadline never moves.
fn requests_follow_policy(before: State, after: State, tx: Tx) -> Bool {
  after.seats.all_changes(before.seats, (_, old_seat, new_seat) => {
    deadline = new_seat?.hand_back_by else return true
    if old_seat?.hand_back_by is some(earlier) { return deadline == earlier }
    after.last_round == tx.now
      and old_seat?.key is not none
      and old_seat?.last_report is not none
      and deadline == tx.now + 1h * after.policy.invitation_hours
  })
}

// A seat's record is all of it but its deadline and its request: the key, the last report, the lag
// and the failure. Only its holder changes that, except that a recall may improve their standing.
fn records_are_the_holders(before: State, after: State, tx: Tx) -> Bool {
  after.seats.all_changes(before.seats, (id, old_seat, new_seat) => {
    seat = new_seat else return true
    was = old_seat else return true
    seat == Seat { ..was, until: seat.until, term: seat.term, hand_back_by: seat.hand_back_by }
      or is_accepted_or_reported(before, after, tx, id, seat)
      or (is_recall(before, after) and only_improves_standing(was, seat))
  })
}

// Recalls

// All that a recall may do to a seat is to let its tester catch up, or forget their failure.
fn recall_keeps_seats(before: State, after: State) -> Bool {
  not is_recall(before, after) or after.seats.all_changes(before.seats, (_, old_seat, new_seat) => {
    old_seat is some(was) and new_seat is some(seat) and only_improves_standing(was, seat)
  })
}

fn is_recall(before: State, after: State) -> Bool {
  before.newest_build() is some(newest) and not after.builds.has(newest)
}

fn only_improves_standing(was: Seat, seat: Seat) -> Bool {
  seat == Seat { ..was, lag: seat.lag, failure: seat.failure }
    and (seat.lag == was.lag or seat.lag is :caught_up)
    and (seat.failure == was.failure or seat.failure is :cleared)
}

// Callers

// The studio may change anything that the other rules allow. A volunteer may only change their own
// details and seat, and a scheduled round, which has no caller, changes nobody's details.
fn is_callers_to_change(before: State, after: State, tx: Tx) -> Bool {
  if tx.role == studio_role { return true }

  keeps_setup = after.policy == before.policy
    and after.catalogs.all_changes(before.catalogs, (_, _, _) => false)
    and after.builds.all_changes(before.builds, (_, _, _) => false)
  keeps_others_details = after.volunteers.all_changes(before.volunteers, (id, was, volunteer) => {
    id == tx.user_id or was?.details() == volunteer?.details()
  })

  keeps_others_seats = after.seats.all_changes(before.seats, (id, _, _) => id == tx.user_id)
  keeps_setup and keeps_others_details and (keeps_others_seats or tx.user_id == "")
}

fn Volunteer.details(self) -> (Text, Text, Traits, Hours) {
  (@contact, @token_hash, @traits, @hours)
}
