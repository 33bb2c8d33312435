// Who is worth inviting. This works out from the stored data who may be invited and what each would
// add, and planner.stet picks among them.
import ./coverage { are_tested_pairs }
import ./failed_pairs { FailedPairs }
import ./hours { Hour }
import ./planner { Candidate }
import ./standing
import ./state { State, Volunteer, plays_at }
import ./traits { Catalog, Pair }

pub spec fn may_be_invited(state: State, id: Text, now: Moment) -> Bool {
  state.volunteers.row(id) is some(volunteer)
    and state.seats.row(id) is none
    and (volunteer.rests_until else now) <= now
    and traits.lists_all(state.catalog(), volunteer.traits)
}

spec fn has_useful_player(state: State, catalog: Catalog, invited: [Text], hour: Hour) -> Bool {
  any id: Text {
    (invited.has(id) or state.seats.row(id) is not none)
      and is_useful(state, catalog, id)
      and plays_at(state, id, hour)
  }
}

pub fn choose(state: State, tested: Set<Pair>, free_seats: Size, now: Moment) -> List<Text> {
  proved require are_tested_pairs(state, tested)
  claim result.size <= free_seats
  claim every id in result { may_be_invited(state, id, now) }

  // Nobody is invited in vain: they're useful, or could play against someone who is.
  claim every id in result {
    any hour: Hour {
      plays_at(state, id, hour) and has_useful_player(state, state.catalog(), result, hour)
    }
  }

  if free_seats == 0 or state.policy.is_paused or state.newest_build() is none { return [] }

  useful = useful_holders(state, tested).map(id => state.holder(id).hours)
  (ids, candidates) = find_candidates(state, tested, now)
  picks =
    planner.choose(state.holders_hours(), useful, candidates, free_seats, state.policy.opponents)
  invited = picks.map(at => ids[at])

  // These restate the planner's claim about positions and hours as one about volunteers.
  prove every at in 0..ids.size {
    if candidates[at].gaps.size > 0 { is_useful(state, state.catalog(), ids[at]) }
  } by {
    prove if candidates[at].gaps.size > 0 { candidates[at].gaps.has(candidates[at].gaps[0]) }
  }

  prove every at in picks { invited.has(ids[at]) }
  prove every usual in useful {
    every hour in usual { has_useful_player(state, state.catalog(), invited, hour) }
  }

  prove every hour: Hour {
    if planner.is_needed(useful, candidates, picks, hour) {
      has_useful_player(state, state.catalog(), invited, hour)
    }
  }

  invited
}

// How far over the limit the seats would be if another round ran now, with a seat for everyone.
pub fn find_shortfall(state: State, tested: Set<Pair>, now: Moment) -> Size {
  proved require are_tested_pairs(state, tested)

  wanted = choose(state, tested, state.volunteers.size(), now)
  max(state.seats.size() + wanted.size - state.policy.key_limit, 0)
}

// They have a key, or a pair that the coverage report lists as uncovered.
spec fn is_useful(state: State, catalog: Catalog, id: Text) -> Bool {
  state.seats.row(id)?.key is not none or any pair: Pair {
    has_pair(state, id, pair)
      and traits.is_wanted(catalog, pair)
      and not coverage.is_tested(state, pair)
  }
}

spec fn has_pair(state: State, id: Text, pair: Pair) -> Bool {
  state.volunteers.row(id) is some(volunteer) and traits.has_both(volunteer.traits, pair)
}

// The holders whose lost opponents are replaced. If spare invitees were among them, they would go
// on being replaced for each other's sake.
fn useful_holders(state: State, tested: Set<Pair>) -> List<Text> {
  proved require are_tested_pairs(state, tested)
  claim every id: Text {
    result.has(id) == (state.seats.row(id) is not none and is_useful(state, state.catalog(), id))
  }

  catalog = state.catalog()
  listed = catalog.listed()
  var ids = List<Text>()
  for row in state.seats.all() {
    invariant every id: Text {
      ids.has(id)
        == (state.seats.row(id) is not none
          and _rest.rows_left().get(id) is none
          and is_useful(state, catalog, id))
    }

    needs_opponents = row.value().key is not none
      or coverage.has_uncovered_pair(state.holder(row.key()).traits, listed, tested)
    prove needs_opponents == is_useful(state, catalog, row.key())
    if needs_opponents { ids.push(row.key()) }
  }

  ids
}

// Of equally useful volunteers, one of an earlier rank is invited first.
type Rank = handed_back | ordinary | lapsed

fn rank_of(volunteer: Volunteer) -> Rank {
  if volunteer.has_handed_back { return :handed_back }
  if volunteer.has_lapsed { :lapsed } else { :ordinary }
}

// Which of the passes of `find_candidates` finds this volunteer.
spec fn pass_of(state: State, id: Text) -> Int {
  if state.volunteers.row(id) is some(volunteer) { Int(rank_of(volunteer)) } else { 0 }
}

spec fn describes(state: State, id: Text, candidate: Candidate) -> Bool {
  state.volunteers.row(id) is some(volunteer)
    and candidate.traits == volunteer.traits
    and candidate.hours == volunteer.hours
    and every pair: Pair {
      candidate.gaps.has(pair)
        == (traits.has_both(volunteer.traits, pair)
          and not is_taken_care_of(state, pair)
          and not failed_pairs.is_ruled_out(state, pair, volunteer.traits))
    }
}

// The pair is untested, and nobody with a seat has it but this tester, who can't play or is behind.
spec fn is_stuck_with(state: State, tester: Text, pair: Pair) -> Bool {
  not coverage.is_tested(state, pair)
    and state.seats.row(tester) is some(seat)
    and (seat.failure is :on(_)
      or seat.last_report?.outcome == :could_not_play
      or standing.is_behind_spec(state, seat))
    and every id: Text {
      if state.seats.row(id) is not none and has_pair(state, id, pair) { id == tester }
    }
}

// Those who may be invited, with their ids. They come in the order that settles ties: by rank, and
// then by enrolment.
fn find_candidates(state: State, tested: Set<Pair>, now: Moment) -> (List<Text>, List<Candidate>) {
  proved require are_tested_pairs(state, tested)
  claim every id: Text { result.0.has(id) == may_be_invited(state, id, now) }
  claim result.0.size == result.1.size
  claim every at in 0..result.0.size { describes(state, result.0[at], result.1[at]) }

  // One tester who can't play, or is behind, never keeps others from a pair.
  claim every at in 0..result.0.size {
    every pair: Pair, tester: Text {
      if has_pair(state, result.0[at], pair) and is_stuck_with(state, tester, pair) {
        result.1[at].gaps.has(pair)
      }
    }
  }

  // A pair counts for nobody once two failing testers with different third traits have it.
  claim every at in 0..result.0.size {
    every pair: Pair, one: Text, other: Text {
      if failed_pairs.failed_with(state, one, pair) is some(first)
          and failed_pairs.failed_with(state, other, pair) is some(second)
          and first != second {
        not result.1[at].gaps.has(pair)
      }
    }
  }

  listed = state.catalog().listed()
  taken_care_of = pairs_taken_care_of(state, tested)
  failed = FailedPairs.of(state)
  var ids = List<Text>(), candidates = List<Candidate>()

  // The table is in the order of enrolment, so a pass for each rank saves sorting the candidates.
  for pass, rank in Rank.all {
    invariant ids.size == candidates.size
    invariant every at in 0..ids.size { describes(state, ids[at], candidates[at]) }
    invariant every id: Text {
      ids.has(id) == (may_be_invited(state, id, now) and pass_of(state, id) < pass)
    }

    for row in state.volunteers.all() {
      invariant ids.size == candidates.size
      invariant every at in 0..ids.size { describes(state, ids[at], candidates[at]) }
      invariant every id: Text {
        ids.has(id)
          == (may_be_invited(state, id, now)
            and (pass_of(state, id) < pass
              or (pass_of(state, id) == pass and _rest.rows_left().get(id) is none)))
      }

      volunteer = row.value()
      if rank_of(volunteer) != rank or volunteer.is_resting(now) { continue }
      if state.seats.has(row.key()) or not listed.has_all(volunteer.traits) { continue }

      var gaps = volunteer.traits.pairs()
      gaps.retain(
        pair => not taken_care_of.has(pair) and not failed.rule_out(pair, volunteer.traits)
      )
      ids.push(row.key())
      candidates.push(Candidate { traits: volunteer.traits, hours: volunteer.hours, gaps })
    }
  }

  (ids, candidates)
}

spec fn is_expected_to_test(state: State, id: Text, pair: Pair) -> Bool {
  state.seats.row(id) is some(seat)
    and state.volunteers.row(id) is some(holder)
    and traits.has_both(holder.traits, pair)
    and not standing.is_behind_spec(state, seat)
    and not standing.is_failing_spec(state, seat)
}

spec fn is_taken_care_of(state: State, pair: Pair) -> Bool {
  coverage.is_tested(state, pair) or any id: Text { is_expected_to_test(state, id, pair) }
}

// The pairs that are tested, or that someone who has a seat can be expected to test.
fn pairs_taken_care_of(state: State, tested: Set<Pair>) -> Set<Pair> {
  proved require are_tested_pairs(state, tested)
  claim every pair: Pair { result.has(pair) == is_taken_care_of(state, pair) }

  var pairs = copy tested
  for row in state.seats.all() {
    invariant every pair: Pair {
      pairs.has(pair)
        == (coverage.is_tested(state, pair) or any id: Text {
          _rest.rows_left().get(id) is none and is_expected_to_test(state, id, pair)
        })
    }

    seat = row.value()
    if standing.is_behind(state, seat) or standing.is_failing(state, seat) { continue }
    pairs.extend(state.holder(row.key()).traits.pairs())
  }

  pairs
}
