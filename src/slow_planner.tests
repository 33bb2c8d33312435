// The slow way to choose, which counts everything again for each pick.
import ./hours { Hour, Hours }
import ./planner { Candidate }
import ./traits { Pair, Traits }

pub fn choose(
  holders: List<Hours>,
  useful: List<Hours>,
  people: List<Candidate>,
  free_seats: Int,
  opponents: Int,
) -> List<Size> {
  var model = Model { holders, people }
  for usual in useful { _ = model.add_group([], usual, free_seats, opponents) }
  while model.add_most_useful(free_seats, opponents) {}

  model.picks
}

type Model { holders: List<Hours>, people: List<Candidate>, picks: List<Size> = [] }

fn Model.seated(self, hour: Hour) -> Int {
  @holders.count(usual => usual.has(hour)) + @picks.count(at => @people[at].hours.has(hour))
}

fn holds(person: Traits, pair: Pair) -> Bool {
  names = [person.phone[..], person.language[..], person.network[..]]
  [pair.first, pair.second].all(item => names[Int(item.kind)] == item.name)
}

fn Model.gain(self, at: Size) -> Int {
  @people[at].gaps.count(gap => @picks.all(other => not holds(@people[other].traits, gap)))
}

// Those who are still waiting, the most useful first.
fn Model.waiting(self) -> List<Size> {
  var waiting = List<Size>()
  for at in 0..@people.size {
    if not @picks.has(at) { waiting.push(at) }
  }

  waiting.sorted_by(at => -@gain(at))
}

// Adds `first`, and the fewest others that give someone with these hours opponents, if they fit.
fn Model.add_group(
  edit self,
  first: [Size],
  usual: [Hour],
  free_seats: Int,
  opponents: Int,
) -> Bool {
  var options = List<Model>()
  for hour in usual.sorted_by(hour => -min(@seated(hour), opponents + 1)) {
    var option = Model { ..self, picks: @picks + first }
    while option.seated(hour) <= opponents {
      waiting = option.waiting()
      option.picks.push(waiting.first_where(at => @people[at].hours.has(hour)) else break)
    }

    if option.seated(hour) > opponents and option.picks.size <= free_seats { options.push(option) }
  }

  best = options.min_by(option => option.picks.size) else return false
  @picks = best.picks
  true
}

fn Model.add_most_useful(edit self, free_seats: Int, opponents: Int) -> Bool {
  for at in @waiting() {
    usual = copy @people[at].hours
    if @gain(at) > 0 and @add_group([at], usual, free_seats, opponents) { return true }
  }

  false
}
