// Publishing and recalling builds.
import error
import json { Json }
import ./coverage { BuildNumber, Changes }
import ./deadlines
import ./standing
import ./state { Published, State }
import ./traits { Names, Pair, Phones, Trait, Traits }

pub data Changed is Json { phones: Phones = [], languages: Names = [], networks: Names = [] }

// A build as the studio sends it. One that doesn't say what it changes is taken to change
// everything.
pub data NewBuild is Json { number: BuildNumber, changes: Changed? }

spec fn says_it_changes(sent: NewBuild, item: Trait) -> Bool {
  changed = sent.changes else return true
  match item.kind {
    :phone => changed.phones.has(item.name)
    :language => changed.languages.has(item.name)
    :network => changed.networks.has(item.name)
  }
}

spec fn is_acceptable(state: State, sent: NewBuild) -> Bool {
  (every number: BuildNumber {
    if state.builds.row(number) is not none { number < sent.number }
  })
    and (sent.changes is none or every item: Trait {
      if says_it_changes(sent, item) { traits.is_listed(state.catalog(), item) }
    })
}

pub fn publish(edit state: State, sent: NewBuild, now: Moment) {
  claim succeeds == is_acceptable(old state, sent)
  claim if succeeds {
    state.builds.row(sent.number) is some(saved) and saved.at == now and every item: Trait {
      coverage.includes(saved.changes, item) == says_it_changes(sent, item)
    }
  }

  // It makes stale every pair with a trait that the studio named, and no other.
  claim if succeeds and coverage.plays_are_of_published_builds(old state) {
    every pair: Pair {
      coverage.is_tested(state, pair)
        == (coverage.is_tested(old state, pair)
          and not says_it_changes(sent, pair.first)
          and not says_it_changes(sent, pair.second))
    }
  }

  // After a time with no build to report, every tester has `silence_days`, or longer if they had.
  spec full_term = max(now, (old state).last_round else now) + 24h * (old state).policy.silence_days
  claim every id: Text {
    if succeeds
        and (old state).newest_build() is none
        and (old state).seats.row(id) is some(was)
        and was.key is not none {
      state.seats.row(id)?.until == max(was.until, full_term)
    } else {
      state.seats.row(id) == (old state).seats.row(id)
    }
  }

  if state.newest_build() is some(newest) and sent.number <= newest {
    fail error.conflict("A build needs a higher number than the last.", code: "not_newer")
  }

  // A misspelled name would leave the real trait's coverage looking fresh.
  changes = sent.changed_traits()
  if changes is :only(changed) {
    listed = state.catalog().listed()
    if not changed.all(item => listed.has(item)) {
      fail error.bad_request("A changed trait isn't in the catalog.", code: "unknown_trait")
    }
  }

  if state.newest_build() is none { deadlines.renew_keys(edit state, now) }
  state.builds.insert(sent.number, Published { changes, at: now })
}

fn NewBuild.changed_traits(self) -> Changes {
  claim every item: Trait {
    coverage.includes(result, item) == says_it_changes(self, item)
  }

  changed = @changes else return :everything
  :only(
    traits.of_kind(:phone, changed.phones)
      + traits.of_kind(:language, changed.languages)
      + traits.of_kind(:network, changed.networks)
  )
}

// Takes back the newest build. Its plays go too, or they would count for whichever build is next
// given that number, and for every one below it.
pub fn recall(edit state: State, number: BuildNumber) {
  claim succeeds
    == ((old state).builds.row(number) is not none and standing.is_newest(old state, number))
  claim if fails { identical(state, old state) }
  claim if succeeds {
    every other: BuildNumber {
      state.builds.row(other) == if other == number { none } else { (old state).builds.row(other) }
    }
  }

  // Its own plays count for nothing afterwards, and no other build's are lost.
  claim if succeeds and coverage.plays_are_in_order(old state) {
    coverage.plays_are_in_order(state) and every player: Traits, build: BuildNumber {
      coverage.has_played(state, player, build)
        == (coverage.has_played(old state, player, build) and build != number)
    }
  }

  // Everyone keeps their seat as it is, but those who last reported the build before it catch up,
  // and failures on it are forgotten.
  claim if succeeds {
    every id: Text {
      state.seats.row(id) == standing.after_recall(state, (old state).seats.row(id), number)
    }
  }

  if not state.builds.has(number) { fail unknown_build() }
  if state.newest_build() != number {
    fail error.conflict("Only the newest build can be recalled.", code: "not_newest")
  }

  state.builds.remove(number)
  coverage.forget_plays_of(edit state, number)
  standing.allow_for_recall(edit state, number)
}

pub fn unknown_build() -> error.Error {
  error.new(404, "That build isn't published.", code: "unknown_build")
}

// The states agree on all that the coverage report is made from.
spec fn have_same_coverage(first: State, second: State) -> Bool {
  identical(first.catalogs, second.catalogs)
    and identical(first.volunteers, second.volunteers)
    and (every player: Traits {
      coverage.newest_play(first, player) == coverage.newest_play(second, player)
    })
    and (every pair: Pair {
      coverage.is_tested(first, pair) == coverage.is_tested(second, pair)
    })
    and every id: Text {
      is_holder_failing(first, id) == is_holder_failing(second, id)
    }
}

// This is none for someone who has no seat.
spec fn is_holder_failing(state: State, id: Text) -> Bool? {
  standing.is_failing_spec(state, try state.seats.row(id))
}

// Proves that a build can be recalled straight away, and then leaves no mark. Nothing calls this.
pub fn recall_undoes_publishing(edit state: State, sent: NewBuild, now: Moment) {
  claim succeeds == is_acceptable(old state, sent)
  claim if coverage.plays_are_in_order(old state)
      and standing.lags_are_of_replaced_builds(old state)
      and standing.failures_are_of_published_builds(old state) {
    have_same_coverage(state, old state)
  }

  publish(edit state, sent, now)
  recall(edit state, sent.number)
  prove every number: BuildNumber { state.builds.row(number) == (old state).builds.row(number) }

  prove every build: BuildNumber, at: Moment {
    standing.was_replaced_at(state, build, at) == standing.was_replaced_at(old state, build, at)
  }
}
