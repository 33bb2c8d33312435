// Which builds have been played, which pairs that leaves tested, and which builds make them stale.
//
// Only this file and the store's rules know how plays are stored. For each set of traits, `plays`
// has the newest build that was played, and `earlier_plays` has the others in case it's recalled.
import ./state { State }
import ./traits { Catalog, Listed, Pair, Trait, Traits }

// The studio's own number for a build. A later build has a higher one.
pub type BuildNumber = Int where 1 <= it

pub type Changes = everything | only(List<Trait>)

pub spec fn includes(changes: Changes, item: Trait) -> Bool {
  match changes {
    :everything => true
    :only(changed) => changed.has(item)
  }
}

// Saving plays

pub spec fn has_played(state: State, player: Traits, build: BuildNumber) -> Bool {
  state.plays.row(player) == build
    or (state.earlier_plays.row(player) is some(earlier) and earlier.has(build))
}

pub spec fn newest_play(state: State, player: Traits) -> BuildNumber? { state.plays.row(player) }

pub spec fn plays_are_of_published_builds(state: State) -> Bool {
  every player: Traits {
    if state.plays.row(player) is some(played) { state.builds.row(played) is not none }
  }
}

// Every play is of a published build, and `plays` has the newest, which is all that coverage needs.
pub spec fn plays_are_in_order(state: State) -> Bool {
  plays_are_of_published_builds(state) and every player: Traits, build: BuildNumber {
    if state.earlier_plays.row(player) is some(earlier) and earlier.has(build) {
      state.builds.row(build) is not none
        and state.plays.row(player) is some(newest)
        and build < newest
    }
  }
}

fn played_earlier(state: State, player: Traits) -> List<BuildNumber> {
  state.earlier_plays.get(player) else []
}

pub fn add_play(edit state: State, player: Traits, build: BuildNumber) {
  claim every other: Traits, number: BuildNumber {
    has_played(state, other, number)
      == (has_played(old state, other, number) or (other == player and number == build))
  }

  newest = state.plays.get(player) else return state.plays.put(player, build)
  earlier = played_earlier(state, player)
  if build == newest or (build < newest and earlier.has(build)) { return }
  if build > newest { state.plays.put(player, build) }
  state.earlier_plays.put(player, earlier + [min(build, newest)])
}

spec fn has_same_plays(state: State, was: State, player: Traits) -> Bool {
  state.plays.row(player) == was.plays.row(player)
    and state.earlier_plays.row(player) == was.earlier_plays.row(player)
}

// The newest of their earlier plays, if they have any, has taken the place of their newest.
spec fn has_gone_back(state: State, was: State, player: Traits) -> Bool {
  earlier = played_earlier(was, player)
  newest = state.plays.row(player)
    else return earlier.is_empty()
      and state.earlier_plays.row(player) == was.earlier_plays.row(player)
  earlier.max() == newest
    and state.earlier_plays.row(player) == earlier.filter(build => build != newest)
}

// `recalled` was the newest build, so it's in no list of earlier plays.
pub fn forget_plays_of(edit state: State, recalled: BuildNumber) {
  claim every player: Traits {
    if (old state).plays.row(player) == recalled {
      has_gone_back(state, old state, player)
    } else {
      has_same_plays(state, old state, player)
    }
  }

  players = state.plays.all().keys()
  for done, player in players {
    invariant every other: Traits {
      if players[..done].has(other) and (old state).plays.row(other) == recalled {
        has_gone_back(state, old state, other)
      } else {
        has_same_plays(state, old state, other)
      }
    }

    if state.plays.get(player) != recalled { continue }
    earlier = played_earlier(state, player)
    if earlier.max() is some(newest) {
      state.plays.put(player, newest)
      state.earlier_plays.put(player, earlier.filter(build => build != newest))
    } else {
      state.plays.remove(player)
    }
  }
}

// Each set of traits that has played any build.
pub fn players(state: State) -> List<Traits> { state.plays.all().keys() }

// Finding the builds that still qualify

// The newest build that changed everything, or 0, and the newest that named each trait.
type LastChanges { everything: Int, by_trait: Map<Trait, Int> }

fn LastChanges.new() -> LastChanges {
  claim every played: BuildNumber, item: Trait { result.qualifies(played, item) }

  LastChanges { everything: 0, by_trait: Map() }
}

fn LastChanges.add(edit self, number: BuildNumber, changes: Changes) {
  claim every played: BuildNumber, item: Trait {
    @qualifies(played, item)
      == ((old self).qualifies(played, item) and (number <= played or not includes(changes, item)))
  }

  match changes {
    :everything => @everything = max(@everything, number)
    :only(changed) => for done, item in changed {
      invariant every other: Trait {
        @newest_naming(other)
          == if changed[..done].has(other) {
            max((old self).newest_naming(other), number)
          } else {
            (old self).newest_naming(other)
          }
      }

      @by_trait[item] = max(@newest_naming(item), number)
    }
  }
}

fn LastChanges.newest_naming(self, item: Trait) -> Int { @by_trait.get(item) else 0 }

// A build qualifies for a trait until a later one changes that trait.
fn LastChanges.qualifies(self, played: Int, item: Trait) -> Bool {
  @everything <= played and @newest_naming(item) <= played
}

spec fn qualifies(state: State, played: Int, item: Trait) -> Bool {
  every number: BuildNumber {
    if number > played and state.builds.row(number) is some(later) {
      not includes(later.changes, item)
    }
  }
}

// Builds pile up, so a copy of them all might not fit in a request's memory.
fn last_changes(state: State) -> LastChanges {
  claim every played: BuildNumber, item: Trait {
    result.qualifies(played, item) == qualifies(state, played, item)
  }

  var last = LastChanges()
  for row in state.builds.all() {
    invariant every played: BuildNumber, item: Trait {
      last.qualifies(played, item) == every number: BuildNumber {
        if number > played
            and _rest.rows_left().get(number) is none
            and state.builds.row(number) is some(later) {
          not includes(later.changes, item)
        }
      }
    }

    last.add(row.key(), row.value().changes)
  }

  last
}

// Finding the tested and uncovered pairs

fn LastChanges.pairs_tested_by(self, player: Traits, played: BuildNumber) -> List<Pair> {
  claim every pair: Pair {
    result.has(pair)
      == (traits.has_both(player, pair)
        and @qualifies(played, pair.first)
        and @qualifies(played, pair.second))
  }

  player.pairs().filter(pair => @qualifies(played, pair.first) and @qualifies(played, pair.second))
}

// Someone with both traits has played a build, and no later build changes either trait.
pub spec fn is_tested(state: State, pair: Pair) -> Bool {
  any player: Traits {
    state.plays.row(player) is some(played)
      and traits.has_both(player, pair)
      and every number: BuildNumber {
        if number > played and state.builds.row(number) is some(later) {
          not includes(later.changes, pair.first) and not includes(later.changes, pair.second)
        }
      }
  }
}

pub spec fn are_tested_pairs(state: State, tested: Set<Pair>) -> Bool {
  every pair: Pair { tested.has(pair) == is_tested(state, pair) }
}

pub fn tested_pairs(state: State) -> Set<Pair> {
  claim every pair: Pair { result.has(pair) == is_tested(state, pair) }

  last = last_changes(state)
  var tested = Set<Pair>()
  for row in state.plays.all() {
    invariant every pair: Pair {
      tested.has(pair) == any player: Traits {
        _rest.rows_left().get(player) is none
          and state.plays.row(player) is some(played)
          and traits.has_both(player, pair)
          and last.qualifies(played, pair.first)
          and last.qualifies(played, pair.second)
      }
    }

    tested.extend(last.pairs_tested_by(row.key(), row.value()))
  }

  tested
}

pub fn uncovered_pairs(catalog: Catalog, tested: Set<Pair>) -> List<Pair> {
  claim every pair: Pair {
    result.has(pair) == (traits.is_wanted(catalog, pair) and not tested.has(pair))
  }

  catalog.pairs().filter(pair => not tested.has(pair))
}

pub fn has_uncovered_pair(person: Traits, listed: Listed, tested: Set<Pair>) -> Bool {
  claim result == any pair: Pair {
    traits.has_both(person, pair) and listed.has_both(pair) and not tested.has(pair)
  }

  person.pairs().any(pair => listed.has_both(pair) and not tested.has(pair))
}
