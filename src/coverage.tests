import ./state { Published }
import ./traits { Name }

const catalog = Catalog { phones: ["redmi", "galaxy"], languages: ["hi"], networks: ["jio"] }

data Build { number: BuildNumber, changes: Changes }

// Each play is a phone and a build.
fn uncovered(builds: [Build], plays: [(Name, BuildNumber)]) -> Text {
  var state = State {}
  for Build { number, changes } in builds {
    state.builds.insert(number, Published { changes, at: Moment.epoch() })
  }

  for (phone, build) in plays {
    add_play(edit state, Traits { phone, language: "hi", network: "jio" }, build)
  }

  pairs = uncovered_pairs(catalog, tested_pairs(state))
  pairs.map(pair => "{pair.first.name}+{pair.second.name}").join(" ")
}

fn changing(number: BuildNumber, kind: traits.Kind, name: Name) -> Build {
  Build { number, changes: :only([Trait { kind, name }]) }
}

fn rewrite(number: BuildNumber) -> Build { Build { number, changes: :everything } }

const every_pair = "redmi+hi galaxy+hi redmi+jio galaxy+jio hi+jio"

test "a play covers its player's three pairs" {
  expect uncovered([rewrite(1)], []) == every_pair
  expect uncovered([rewrite(1)], [("redmi", 1)]) == "galaxy+hi galaxy+jio"
}

test "a build makes stale just the pairs that it changes" {
  plays: List<(Name, BuildNumber)> = [("redmi", 1), ("galaxy", 1)]
  expect uncovered([rewrite(1), Build { number: 2, changes: :only([]) }], plays) == ""
  expect uncovered([rewrite(1), changing(2, :phone, "redmi")], plays) == "redmi+hi redmi+jio"
  expect uncovered([rewrite(1), changing(2, :language, "hi")], plays) == "redmi+hi galaxy+hi hi+jio"
  expect uncovered([rewrite(1), rewrite(2)], plays) == every_pair
}

test "a play of a later build covers what an earlier one changed, whatever their order" {
  builds = [changing(3, :phone, "galaxy"), rewrite(1), changing(2, :phone, "galaxy")]
  expect uncovered(builds, [("galaxy", 2), ("redmi", 1)]) == "galaxy+hi galaxy+jio"
  expect uncovered(builds, [("galaxy", 3), ("redmi", 1)]) == ""

  // The table has put those in order, so this adds them as they come.
  var last = LastChanges()
  for build in builds { last.add(build.number, build.changes) }

  galaxy = Trait { kind: :phone, name: "galaxy" }
  expect not last.qualifies(2, galaxy) and last.qualifies(3, galaxy)
}

test "a phone isn't mistaken for a network of the same name" {
  plays: List<(Name, BuildNumber)> = [("redmi", 1), ("galaxy", 1)]
  expect uncovered([rewrite(1), changing(2, :phone, "jio")], plays) == ""
}
