// Which pairs have been tested, and which builds make that stale.
import ./traits { Catalog, Pair, Trait, Traits }

// The studio's own number for a build. A later build has a higher one.
pub type BuildNumber = Int where 1 <= it

pub type Changes = everything | only(List<Trait>)
pub data Build { number: BuildNumber, changes: Changes }

// Someone who has these traits played this build.
pub data Play { traits: Traits, build: BuildNumber }

pub spec fn includes(changes: Changes, item: Trait) -> Bool {
  match changes {
    :everything => true
    :only(changed) => changed.has(item)
  }
}

// A build qualifies for a trait until a later one changes that trait.
spec fn qualifies(builds: [Build], played: Int, item: Trait) -> Bool {
  every build in builds {
    if includes(build.changes, item) { build.number <= played }
  }
}

pub spec fn is_tested(builds: [Build], plays: [Play], pair: Pair) -> Bool {
  any play in plays {
    traits.has_both(play.traits, pair)
      and qualifies(builds, play.build, pair.first)
      and qualifies(builds, play.build, pair.second)
  }
}

// The newest build that changed everything, or 0, and the newest that named each trait.
type LastChanges { everything: Int, by_trait: Map<Trait, Int> }

fn last_changes(builds: [Build]) -> LastChanges {
  claim every played: BuildNumber, item: Trait {
    result.qualifies(played, item) == qualifies(builds, played, item)
  }

  var last = LastChanges { everything: 0, by_trait: Map() }
  for build in builds { last.add(build) }

  last
}

fn LastChanges.add(edit self, build: Build) {
  claim every played: BuildNumber, item: Trait {
    @qualifies(played, item)
      == ((old self).qualifies(played, item)
        and (build.number <= played or not includes(build.changes, item)))
  }

  match build.changes {
    :everything => @everything = max(@everything, build.number)
    :only(changed) => for done, item in changed {
      invariant every other: Trait {
        @newest_naming(other)
          == if changed[..done].has(other) {
            max((old self).newest_naming(other), build.number)
          } else {
            (old self).newest_naming(other)
          }
      }

      @by_trait[item] = max(@newest_naming(item), build.number)
    }
  }
}

fn LastChanges.newest_naming(self, item: Trait) -> Int { @by_trait.get(item) else 0 }

fn LastChanges.qualifies(self, played: Int, item: Trait) -> Bool {
  @everything <= played and @newest_naming(item) <= played
}

fn LastChanges.pairs_tested_by(self, play: Play) -> List<Pair> {
  claim every pair: Pair {
    result.has(pair)
      == (traits.has_both(play.traits, pair)
        and @qualifies(play.build, pair.first)
        and @qualifies(play.build, pair.second))
  }

  play.traits.pairs()
    .filter(pair => @qualifies(play.build, pair.first) and @qualifies(play.build, pair.second))
}

pub fn tested_pairs(builds: [Build], plays: [Play]) -> Set<Pair> {
  claim every pair: Pair { result.has(pair) == is_tested(builds, plays, pair) }

  last = last_changes(builds)
  var tested = Set<Pair>()
  for done, play in plays {
    invariant every pair: Pair { tested.has(pair) == is_tested(builds, plays[..done], pair) }

    tested.extend(last.pairs_tested_by(play))
  }

  tested
}

pub fn uncovered_pairs(catalog: Catalog, tested: Set<Pair>) -> List<Pair> {
  claim every pair: Pair {
    result.has(pair) == (traits.is_wanted(catalog, pair) and not tested.has(pair))
  }

  catalog.pairs().filter(pair => not tested.has(pair))
}
