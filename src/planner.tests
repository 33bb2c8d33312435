import random
import ./traits { Traits }

fn person(described: Str, usual: Hours = [20]) -> Candidate {
  [phone, language, network] = described.words().list() else panic("three traits are needed")
  Candidate { hours: usual, gaps: Traits { phone, language, network }.pairs() }
}

fn no_use(usual: Hours) -> Candidate { Candidate { hours: usual, gaps: [] } }

const evening: List<Hours> = [[20], [20], [20]]

test "whoever fills the most gaps goes first, and someone who fills none is left out" {
  people = [person("a hi jio"), person("a hi jio"), person("b hi jio"), person("c ta wifi")]
  expect choose(evening, people, 9, 2) == [0, 3, 2]
  expect choose(evening, people, 2, 2) == [0, 3]
  expect choose(evening, people, 0, 2) == []
}

test "someone who plays at a quiet hour is invited with opponents, or not at all" {
  people = [person("a hi jio", [3]), no_use([3]), no_use([3]), person("a hi wifi", [3])]
  expect choose(evening, people, 9, 2) == [0, 3, 1]
  expect choose(evening, people, 2, 2) == []
  expect choose(evening, people[..2], 9, 2) == []
}

test "nobody is invited as an opponent if another of the hours already has enough" {
  expect choose(evening, [person("a hi jio", [3, 20]), no_use([3]), no_use([3])], 9, 2) == [0]
}

test "a holder who has lost an opponent gets one before any gap is filled" {
  holders = evening + [[3], [3]]
  expect choose(holders, [person("a hi jio"), no_use([3])], 1, 2) == [1]
}

// The slow way to choose, which counts everything again for each pick.
type Model { holders: List<Hours>, people: List<Candidate>, picks: List<Size> = [] }

fn Model.seated(self, hour: Hour) -> Int {
  @holders.count(usual => usual.has(hour)) + @picks.count(at => @people[at].hours.has(hour))
}

fn Model.gain(self, at: Size) -> Int {
  @people[at].gaps.count(gap => @picks.all(other => not @people[other].gaps.has(gap)))
}

// Those who are still waiting, the most useful first.
fn Model.waiting(self) -> List<Size> {
  var waiting = List<Size>()
  for at in 0..@people.size {
    if not @picks.has(at) { waiting.push(at) }
  }

  waiting.sorted_by(at => -@gain(at))
}

// Adds `first`, and the fewest others that give someone with these hours opponents, if they fit.
fn Model.add_group(edit self, first: [Size], usual: [Hour], room: Int, opponents: Int) -> Bool {
  var options = List<Model>()
  for hour in usual.sorted_by(hour => -min(@seated(hour), opponents + 1)) {
    var option = Model { ..self, picks: @picks + first }
    while option.seated(hour) <= opponents {
      waiting = option.waiting()
      option.picks.push(waiting.first_where(at => @people[at].hours.has(hour)) else break)
    }

    if option.seated(hour) > opponents and option.picks.size <= room { options.push(option) }
  }

  best = options.min_by(option => option.picks.size) else return false
  @picks = best.picks
  true
}

fn Model.add_most_useful(edit self, room: Int, opponents: Int) -> Bool {
  for at in @waiting() {
    usual = copy @people[at].hours
    if @gain(at) > 0 and @add_group([at], usual, room, opponents) { return true }
  }

  false
}

fn draw_hours(edit rng: random.Rng) -> Hours {
  Set.of(List.filled_by(1 + rng.below(3), _ => Hour(rng.below(8)))).keys()
}

test "it picks the same people as a new search after every pick" (seed: u64) {
  var rng = random.new(seed)
  holders = List.filled_by(rng.below(6), _ => draw_hours(edit rng))
  people = List.filled_by(rng.below(25), _ => {
    drawn = person("{rng.below(5)} {rng.below(3)} {rng.below(3)}", draw_hours(edit rng))
    Candidate { ..drawn, gaps: drawn.gaps.filter(_ => rng.below(4) > 0) }
  })

  (room, opponents) = (rng.below(15), 1 + rng.below(3))

  var model = Model { holders, people }
  for usual in holders { _ = model.add_group([], usual, room, opponents) }
  while model.add_most_useful(room, opponents) {}

  expect choose(holders, people, room, opponents) == model.picks
}
