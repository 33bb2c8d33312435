// A round withdraws the seats that aren't being used, and invites the most useful volunteers to
// those that are free.
import json { Json }
import ./planner { Candidate }
import ./seats
import ./state { Report, Seat, State, Volunteer }
import ./traits { Pair }

pub const round_interval = 5m
const time_to_update = 72h

// A longer gap between rounds means that the service was down, or couldn't save.
const outage_time = 6h

// The ids of the volunteers whom a round affected.
pub data Round is Json { withdrawn: List<Text>, invited: List<Text> }

pub fn run(edit state: State, now: Moment) -> Round {
  allow_for_outage(edit state, now)
  withdrawn = withdraw_unused(edit state, now)
  invited = choose_invitees(state, now)
  until = now + state.policy.invitation_time()
  for done, id in invited {
    invariant state.seats.size() + (invited.size - done) <= state.policy.key_limit

    state.seats.insert(id, Seat { until })
  }

  Round { withdrawn, invited }
}

// Nobody could report or accept during an outage, so that time doesn't count against them.
fn allow_for_outage(edit state: State, now: Moment) {
  gap = now - (state.last_round else now)
  state.last_round = now
  if gap <= outage_time { return }
  for id in state.seats.all().keys() {
    _ = state.seats.update(id, seat => { seat.until += gap })
  }
}

// Withdraws the keys of silent testers, and the invitations that nobody answered.
fn withdraw_unused(edit state: State, now: Moment) -> List<Text> {
  var withdrawn = List<Text>()
  for id in state.seats.all().keys() {
    seat = state.seats.get(id) else panic("it was just listed")
    if now < seat.until { continue }
    seats.release(edit state, id, now)
    _ = state.volunteers.update(id, volunteer => { volunteer.has_lapsed = true })
    withdrawn.push(id)
  }

  withdrawn
}

fn choose_invitees(state: State, now: Moment) -> List<Text> {
  claim state.seats.size() + result.size <= state.policy.key_limit

  room = Size(state.policy.key_limit - state.seats.size())
  if room == 0 or state.policy.is_paused or state.newest_build() is none { return [] }

  (ids, candidates) = find_candidates(state, now)
  picks = planner.choose(state.holders_hours(), candidates, room, state.policy.opponents)
  picks.map(at => ids[at])
}

// Those who may be invited, with their ids. They come in the order that settles ties: by enrolment,
// but with anyone who has let a seat go unused at the end.
fn find_candidates(state: State, now: Moment) -> (List<Text>, List<Candidate>) {
  listed = state.catalog().listed()
  taken_care_of = pairs_taken_care_of(state)
  var ids = List<Text>(), candidates = List<Candidate>()
  for has_lapsed in [false, true] {
    for row in state.volunteers.all() {
      volunteer = row.value()
      if volunteer.has_lapsed != has_lapsed or volunteer.is_resting(now) { continue }
      if state.seats.has(row.key()) or not listed.has_all(volunteer.traits) { continue }

      var gaps = volunteer.traits.pairs()
      gaps.retain(pair => not taken_care_of.has(pair))
      ids.push(row.key())
      candidates.push(Candidate { hours: volunteer.hours, gaps })
    }
  }

  (ids, candidates)
}

// The pairs that are tested, or that someone who has a seat can be expected to test.
fn pairs_taken_care_of(state: State) -> Set<Pair> {
  var pairs = state.tested_pairs()
  for row in state.seats.all() {
    if row.value().last_report is some(report) and is_behind(state, report) { continue }
    pairs.extend(state.holder(row.key()).traits.pairs())
  }

  pairs
}

// A tester who never updates keeps their key, so they mustn't keep others from their pairs.
fn is_behind(state: State, report: Report) -> Bool {
  next_builds = state.builds.all().after(report.build).limit(1).values()
  next_builds.any(build => report.at >= build.at + time_to_update)
}
