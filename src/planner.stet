// Choosing whom to invite.
import ./hours { Crowd, Hour, Hours, Opponents }
import ./traits { Pair }

// `gaps` are this person's pairs that still need a tester.
pub data Candidate { hours: Hours, gaps: List<Pair> }

// Returns the positions of the candidates to invite. `holders` are the hours of those who already
// have a key or an invitation, and `room` is how many more there may be.
//
// Holders who lack opponents get them first. Then it keeps picking whoever fills the most gaps,
// along with any opponents whom they need, and of equals it picks the earliest.
pub fn choose(
  holders: [Hours],
  candidates: [Candidate],
  room: Size,
  opponents: Opponents,
) -> List<Size> {
  var draft = Draft.new(holders, candidates, room, opponents)
  for usual in holders {
    if draft.best_hour(usual) is some(hour) and draft.lacking(hour) <= draft.room_left() {
      draft.fill(hour)
    }
  }

  // A pick never raises another's gain, or makes room for someone who didn't fit, so one pass for
  // each gain finds the same people as a new search after every pick.
  for gain in reverse 1..=3 {
    for at, candidate in candidates {
      if draft.is_picked[at] or draft.gain(candidate) < gain { continue }
      hour = draft.best_hour(candidate.hours) else continue
      if max(draft.lacking(hour), 1) <= draft.room_left() {
        draft.pick(at)
        draft.fill(hour)
      }
    }
  }

  draft.picks
}

type Draft {
  candidates: [Candidate],
  room: Size,
  opponents: Opponents,
  everyone: Crowd,  // the holders and all candidates
  seated: Crowd,    // the holders and the picks
  picks: List<Size>,
  is_picked: List<Bool>,
  filled: Set<Pair>,
}

fn Draft.new(holders: [Hours], candidates: [Candidate], room: Size, opponents: Opponents) -> Draft {
  seated = Crowd.of(holders)
  var everyone = seated
  for candidate in candidates { everyone.add(candidate.hours) }
  is_picked = List.filled(candidates.size, false)
  Draft { candidates, room, opponents, everyone, seated, picks: [], is_picked, filled: Set() }
}

fn Draft.room_left(self) -> Int { @room - @picks.size }

fn Draft.gain(self, candidate: Candidate) -> Int {
  candidate.gaps.count(gap => not @filled.has(gap))
}

// How many more people this hour needs before those who play then have enough opponents.
fn Draft.lacking(self, hour: Hour) -> Int { max(@opponents + 1 - @seated.at(hour), 0) }

// The hour that lacks the fewest people, among those that could ever have enough.
fn Draft.best_hour(self, usual: [Hour]) -> Hour? {
  usual.filter(hour => @everyone.at(hour) > @opponents).min_by(hour => @lacking(hour))
}

fn Draft.pick(edit self, at: Size) {
  @picks.push(at)
  @is_picked[at] = true
  @seated.add(@candidates[at].hours)
  @filled.extend(@candidates[at].gaps)
}

// Picks people who play at this hour until it has enough.
fn Draft.fill(edit self, hour: Hour) {
  while @lacking(hour) > 0 {
    @pick(@most_useful_at(hour) else panic("best_hour only gives an hour that can be filled"))
  }
}

fn Draft.most_useful_at(self, hour: Hour) -> Size? {
  var best: Size? = none, best_gain = -1
  for at, candidate in @candidates {
    if @is_picked[at] or candidate.gaps.size <= best_gain or not candidate.hours.has(hour) {
      continue
    }

    gain = @gain(candidate)
    if gain > best_gain {
      best = at
      best_gain = gain
    }
  }

  best
}
