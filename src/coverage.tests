const catalog = Catalog { phones: ["redmi", "galaxy"], languages: ["hi"], networks: ["jio"] }

data Build { number: BuildNumber, changes: Changes }

fn uncovered(builds: [Build], plays: [Play]) -> Text {
  var last = LastChanges()
  for build in builds { last.add(build.number, build.changes) }

  pairs = uncovered_pairs(catalog, tested_pairs(last, plays))
  pairs.map(pair => "{pair.first.name}+{pair.second.name}").join(" ")
}

fn play(phone: traits.Name, build: BuildNumber) -> Play {
  Play { traits: Traits { phone, language: "hi", network: "jio" }, build }
}

fn changing(number: BuildNumber, kind: traits.Kind, name: traits.Name) -> Build {
  Build { number, changes: :only([Trait { kind, name }]) }
}

fn rewrite(number: BuildNumber) -> Build { Build { number, changes: :everything } }

const every_pair = "redmi+hi galaxy+hi redmi+jio galaxy+jio hi+jio"

test "a play covers its player's three pairs" {
  expect uncovered([rewrite(1)], []) == every_pair
  expect uncovered([rewrite(1)], [play("redmi", 1)]) == "galaxy+hi galaxy+jio"
}

test "a build makes stale just the pairs that it changes" {
  plays = [play("redmi", 1), play("galaxy", 1)]
  expect uncovered([rewrite(1), Build { number: 2, changes: :only([]) }], plays) == ""
  expect uncovered([rewrite(1), changing(2, :phone, "redmi")], plays) == "redmi+hi redmi+jio"
  expect uncovered([rewrite(1), changing(2, :language, "hi")], plays) == "redmi+hi galaxy+hi hi+jio"
  expect uncovered([rewrite(1), rewrite(2)], plays) == every_pair
}

test "a play of a later build covers what an earlier one changed, whatever their order" {
  builds = [changing(3, :phone, "galaxy"), rewrite(1), changing(2, :phone, "galaxy")]
  expect uncovered(builds, [play("galaxy", 2), play("redmi", 1)]) == "galaxy+hi galaxy+jio"
  expect uncovered(builds, [play("galaxy", 3), play("redmi", 1)]) == ""
}

test "a phone isn't mistaken for a network of the same name" {
  plays = [play("redmi", 1), play("galaxy", 1)]
  expect uncovered([rewrite(1), changing(2, :phone, "jio")], plays) == ""
}
