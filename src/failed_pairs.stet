// Which pairs testers have failed to play with, and whether someone else should try.
import ./standing
import ./state { State }
import ./traits { Name, Pair, Traits }

// The failing testers who have one pair. There's a `third` if they all have the same third trait.
data Tally { count: Size, third: Name? }

pub type FailedPairs { by_pair: Map<Pair, Tally> }

// This volunteer's third trait, if they're a failing tester who has the pair.
pub spec fn failed_with(state: State, id: Text, pair: Pair) -> Name? {
  seat = try state.seats.row(id)
  holder = try state.volunteers.row(id)
  if standing.is_failing_spec(state, seat) and traits.has_both(holder.traits, pair) {
    holder.traits.third(pair)
  } else {
    none
  }
}

// Two failures rule a pair out, unless a third trait that the candidate lacks may be the cause.
spec fn rule_out_together(
  state: State,
  one: Text,
  other: Text,
  pair: Pair,
  candidate: Traits,
) -> Bool {
  one != other
    and failed_with(state, one, pair) is some(first)
    and failed_with(state, other, pair) is some(second)
    and (first != second or first == candidate.third(pair))
}

pub spec fn is_ruled_out(state: State, pair: Pair, candidate: Traits) -> Bool {
  any one: Text, other: Text { rule_out_together(state, one, other, pair, candidate) }
}

pub fn FailedPairs.of(state: State) -> FailedPairs {
  claim every pair: Pair, candidate: Traits {
    result.rule_out(pair, candidate) == is_ruled_out(state, pair, candidate)
  }

  var failed = FailedPairs { by_pair: Map() }
  for row in state.seats.all() {
    invariant every pair: Pair {
      (failed.count(pair) == 0) == every id: Text {
        if _rest.rows_left().get(id) is none { failed_with(state, id, pair) is none }
      }
    }

    invariant every pair: Pair, id: Text {
      if _rest.rows_left().get(id) is none and failed_with(state, id, pair) is some(third) {
        failed.shared_third(pair) == third
          or (failed.shared_third(pair) is none and failed.count(pair) >= 2)
      }
    }

    invariant every pair: Pair, candidate: Traits {
      failed.rule_out(pair, candidate) == any one: Text, other: Text {
        _rest.rows_left().get(one) is none
          and _rest.rows_left().get(other) is none
          and rule_out_together(state, one, other, pair, candidate)
      }
    }

    if standing.is_failing(state, row.value()) { failed.add(state.holder(row.key()).traits) }
  }

  failed
}

fn FailedPairs.add(edit self, tester: Traits) {
  claim every pair: Pair {
    if traits.has_both(tester, pair) {
      @count(pair) == (old self).count(pair) + 1
        and @shared_third(pair) == (old self).third_shared_with(pair, tester)
    } else {
      @by_pair.get(pair) == (old self).by_pair.get(pair)
    }
  }

  for pair in tester.pairs() {
    @by_pair[pair] = Tally { count: @count(pair) + 1, third: @third_shared_with(pair, tester) }
  }
}

pub fn FailedPairs.count(self, pair: Pair) -> Size { @by_pair.get(pair)?.count else 0 }

fn FailedPairs.shared_third(self, pair: Pair) -> Name? { @by_pair.get(pair)?.third }

fn FailedPairs.third_shared_with(self, pair: Pair, tester: Traits) -> Name? {
  third = tester.third(pair)
  if @count(pair) == 0 or @shared_third(pair) == third { third } else { none }
}

pub fn FailedPairs.rule_out(self, pair: Pair, candidate: Traits) -> Bool {
  tally = @by_pair.get(pair) else return false
  tally.count >= 2 and (tally.third is none or tally.third == candidate.third(pair))
}
