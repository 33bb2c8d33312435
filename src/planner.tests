import random
import tasks
import ./slow_planner

fn person(described: Str, usual: Hours = [20]) -> Candidate {
  [phone, language, network] = described.words().list() else panic("three traits are needed")
  traits = Traits { phone, language, network }
  Candidate { traits, hours: usual, gaps: traits.pairs() }
}

fn no_use(usual: Hours) -> Candidate { Candidate { ..person("z bn airtel", usual), gaps: [] } }

const evening: List<Hours> = [[20], [20], [20]]

test "whoever fills the most gaps goes first, and someone who fills none is left out" {
  people = [person("a hi jio"), person("a hi jio"), person("b hi jio"), person("c ta wifi")]
  expect choose(evening, evening, people, 9, 2) == [0, 3, 2]
  expect choose(evening, evening, people, 2, 2) == [0, 3]
  expect choose(evening, evening, people, 0, 2) == []
}

test "someone who plays at a quiet hour is invited with opponents, or not at all" {
  people = [person("a hi jio", [3]), no_use([3]), no_use([3]), person("a hi wifi", [3])]
  expect choose(evening, evening, people, 9, 2) == [0, 3, 1]
  expect choose(evening, evening, people, 2, 2) == []
  expect choose(evening, evening, people[..2], 9, 2) == []
}

test "nobody is invited as an opponent if another of the hours already has enough" {
  expect choose(evening, evening, [person("a hi jio", [3, 20]), no_use([3]), no_use([3])], 9, 2)
    == [0]
}

test "a holder who has lost an opponent gets one before any gap is filled" {
  holders = evening + [[3], [3]]
  expect choose(holders, holders, [person("a hi jio"), no_use([3])], 1, 2) == [1]
}

test "a spare holder is found no opponents, but counts as one" {
  spares: List<Hours> = [[3], [3]]
  expect choose(spares, [], [no_use([3])], 9, 2) == []
  expect choose(spares, [], [no_use([3]), person("a hi jio", [3])], 9, 2) == [1]
}

test "nobody is picked for a pair that an earlier pick holds, though it wasn't their gap" {
  (first, second) = (person("a hi jio"), person("b hi jio"))
  people = [
    Candidate { ..first, gaps: first.gaps.filter(gap => not second.gaps.has(gap)) },
    Candidate { ..second, gaps: second.gaps.filter(gap => first.gaps.has(gap)) },
  ]
  expect choose(evening, evening, people, 9, 2) == [0]
}

fn draw_hours(edit rng: random.Rng) -> Hours {
  Set.of(List.filled_by(1 + rng.below(3), _ => Hour(rng.below(8)))).keys()
}

test "it picks the same people as a new search after every pick" (seed: u64) {
  var rng = random.new(seed)
  holders = List.filled_by(rng.below(6), _ => draw_hours(edit rng))
  people = List.filled_by(rng.below(25), _ => {
    drawn = person("{rng.below(5)} {rng.below(3)} {rng.below(3)}", draw_hours(edit rng))
    Candidate { ..drawn, gaps: drawn.gaps.filter(_ => rng.below(4) > 0) }
  })

  (free_seats, opponents) = (rng.below(15), 1 + rng.below(3))
  useful = holders.filter(_ => rng.below(3) > 0)

  expect choose(holders, useful, people, free_seats, opponents)
    == slow_planner.choose(holders, useful, people, free_seats, opponents)
}

// With opponents to find for every hour, the planner searches the candidates 240 times.
test "it's quick when everyone who could be an opponent has the same few gaps" {
  (language, network) = ("l".repeat(80), "n".repeat(80))
  people = List.filled_by(100_000, at => {
    usual: Hours = if at < 300 { [at % 24] } else { List.filled_by(24, hour => Hour(hour)) }
    person("{min(at, 24)} {language} {network}", usual)
  })

  picks = tasks.isolated(
    limits: tasks.Limits { cpu: :total(3s) },
    () => choose([], [], people, 5_000, 10),
  )
  expect picks.size == 24 * 11
}

test "its work for each candidate is small, whatever their traits and hours" {
  (phone_count, hour_count) = (each(1, 100, 2_000), each(1, 4, 12, 24))
  (language, network) = ("l".repeat(80), "n".repeat(80))
  people = List.filled_by(5_000, at => {
    usual: Hours = List.filled_by(if at < 300 { 1 } else { hour_count }, n => Hour((at + n) % 24))
    person("{at % phone_count} {language} {network}", usual)
  })

  // Each hour has one holder, who needs ten opponents.
  holders: List<Hours> = List.filled_by(24, hour => [Hour(hour)])
  picks = tasks.isolated(
    limits: tasks.Limits { cpu: :total(150ms) },
    () => choose(holders, holders, people, 5_000, 10),
  )
  expect Crowd.of(picks.map(at => people[at].hours)).at(23) >= 10
}
