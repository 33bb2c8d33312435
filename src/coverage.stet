// Which pairs have been tested, and which builds make that stale.
import ./traits { Catalog, Listed, Pair, Trait, Traits }

// The studio's own number for a build. A later build has a higher one.
pub type BuildNumber = Int where 1 <= it

pub type Changes = everything | only(List<Trait>)

// Someone who has these traits played this build.
pub data Play { traits: Traits, build: BuildNumber }

pub spec fn includes(changes: Changes, item: Trait) -> Bool {
  match changes {
    :everything => true
    :only(changed) => changed.has(item)
  }
}

// The newest build that changed everything, or 0, and the newest that named each trait.
pub type LastChanges { everything: Int, by_trait: Map<Trait, Int> }

pub fn LastChanges.new() -> LastChanges {
  claim every played: BuildNumber, item: Trait { result.qualifies(played, item) }

  LastChanges { everything: 0, by_trait: Map() }
}

pub fn LastChanges.add(edit self, number: BuildNumber, changes: Changes) {
  claim every played: BuildNumber, item: Trait {
    @qualifies(played, item)
      == ((old self).qualifies(played, item) and (number <= played or not includes(changes, item)))
  }

  match changes {
    :everything => @everything = max(@everything, number)
    :only(changed) => for done, item in changed {
      invariant every other: Trait {
        @newest_naming(other)
          == if changed[..done].has(other) {
            max((old self).newest_naming(other), number)
          } else {
            (old self).newest_naming(other)
          }
      }

      @by_trait[item] = max(@newest_naming(item), number)
    }
  }
}

fn LastChanges.newest_naming(self, item: Trait) -> Int { @by_trait.get(item) else 0 }

// A build qualifies for a trait until a later one changes that trait.
pub fn LastChanges.qualifies(self, played: Int, item: Trait) -> Bool {
  @everything <= played and @newest_naming(item) <= played
}

fn LastChanges.pairs_tested_by(self, play: Play) -> List<Pair> {
  claim every pair: Pair {
    result.has(pair)
      == (traits.has_both(play.traits, pair)
        and @qualifies(play.build, pair.first)
        and @qualifies(play.build, pair.second))
  }

  play.traits.pairs()
    .filter(pair => @qualifies(play.build, pair.first) and @qualifies(play.build, pair.second))
}

pub spec fn is_tested(last: LastChanges, plays: [Play], pair: Pair) -> Bool {
  any play in plays {
    traits.has_both(play.traits, pair)
      and last.qualifies(play.build, pair.first)
      and last.qualifies(play.build, pair.second)
  }
}

pub fn tested_pairs(last: LastChanges, plays: [Play]) -> Set<Pair> {
  claim every pair: Pair { result.has(pair) == is_tested(last, plays, pair) }

  var tested = Set<Pair>()
  for play in plays { tested.extend(last.pairs_tested_by(play)) }

  tested
}

pub fn uncovered_pairs(catalog: Catalog, tested: Set<Pair>) -> List<Pair> {
  claim every pair: Pair {
    result.has(pair) == (traits.is_wanted(catalog, pair) and not tested.has(pair))
  }

  catalog.pairs().filter(pair => not tested.has(pair))
}

pub fn has_uncovered_pair(person: Traits, listed: Listed, tested: Set<Pair>) -> Bool {
  claim result == any pair: Pair {
    traits.has_both(person, pair) and listed.has_both(pair) and not tested.has(pair)
  }

  person.pairs().any(pair => listed.has_both(pair) and not tested.has(pair))
}
