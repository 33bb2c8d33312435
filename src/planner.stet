// Choosing whom to invite.
import ./hours { Crowd, Hour, Hours, Opponents }
import ./traits { Pair, Traits }

// `gaps` are the pairs that this person is worth inviting for.
pub data Candidate { traits: Traits, hours: Hours, gaps: List<Pair> }

// Returns the positions of the candidates to invite. `holders` are the hours of those who already
// have a key or an invitation, `useful` are those of the holders who are worth finding opponents
// for, and `free_seats` is how many more seats there may be.
//
// Useful holders who lack opponents get them first. Then it keeps picking whoever fills the most
// gaps, along with any opponents whom they need, and of equals it picks the earliest.
pub fn choose(
  holders: [Hours],
  useful: [Hours],
  candidates: [Candidate],
  free_seats: Size,
  opponents: Opponents,
) -> List<Size> {
  claim result.size <= free_seats
  claim are_different(result)
  claim every at in result {
    any hour in candidates[at].hours {
      playing_at(holders, candidates, result, hour) > opponents
        and is_needed(useful, candidates, result, hour)
    }
  }

  var draft = Draft.new(holders, useful, candidates, free_seats, opponents)
  for usual in useful { draft.find_opponents_for(usual) }

  // A pick never raises another's gain, or frees a seat for someone who didn't fit, so one pass for
  // each gain finds the same people as a new search after every pick.
  for gain in reverse 1..4 {
    for at, candidate in candidates {
      if not draft.is_picked[at] and draft.gain(candidate) >= gain { draft.try_to_pick(at) }
    }
  }

  draft.picks
}

spec fn are_different(picks: [Size]) -> Bool {
  every i in 0..picks.size {
    every j in 0..i { picks[i] != picks[j] }
  }
}

// How many of the holders and the picked candidates usually play at this hour.
spec fn playing_at(holders: [Hours], candidates: [Candidate], picks: [Size], hour: Hour) -> Int {
  holders.count(usual => usual.has(hour))
    + picks.count(at => at < candidates.size and candidates[at].hours.has(hour))
}

// A useful holder, or a pick who has a gap, plays at this hour.
pub spec fn is_needed(useful: [Hours], candidates: [Candidate], picks: [Size], hour: Hour) -> Bool {
  (any usual in useful { usual.has(hour) }) or any at in picks {
    at < candidates.size and candidates[at].hours.has(hour) and candidates[at].gaps.size > 0
  }
}

type Draft {
  holders: [Hours],
  useful: [Hours],
  candidates: [Candidate],
  free_seats: Size,
  opponents: Opponents,
  everyone: Crowd,  // the holders and all candidates
  seated: Crowd,    // the holders and the picks
  picks: List<Size>,
  is_picked: List<Bool>,
  filled: Set<Pair>,
  last_gains: List<Int>,  // each candidate's gain when it was last counted, which can only fall
}
  claim @is_picked.size == @candidates.size and @last_gains.size == @candidates.size
  claim every at in @picks { at < @is_picked.size and @is_picked[at] }
  claim are_different(@picks)
  claim every hour: Hour {
    @seated.at(hour) == playing_at(@holders, @candidates, @picks, hour)
  }

spec fn Draft.is_for(
  self,
  holders: [Hours],
  useful: [Hours],
  candidates: [Candidate],
  free_seats: Size,
  opponents: Opponents,
) -> Bool {
  @holders == holders
    and @useful == useful
    and @candidates == candidates
    and @free_seats == free_seats
    and @opponents == opponents
}

spec fn Draft.continues(self, earlier: Draft) -> Bool {
  @is_for(
    earlier.holders, earlier.useful, earlier.candidates, earlier.free_seats, earlier.opponents,
  )
}

spec fn Draft.needs(self, hour: Hour) -> Bool { is_needed(@useful, @candidates, @picks, hour) }

spec fn Draft.is_justified(self, at: Size) -> Bool {
  any hour in @candidates[at].hours { @seated.at(hour) > @opponents and @needs(hour) }
}

spec fn Draft.is_sound(self) -> Bool {
  @picks.size <= @free_seats and every at in @picks { @is_justified(at) }
}

// Every pick is justified, or will be once this hour is filled.
spec fn Draft.waits_only_for(self, hour: Hour) -> Bool {
  every at in @picks { @is_justified(at) or @candidates[at].hours.has(hour) }
}

fn Draft.new(
  holders: [Hours],
  useful: [Hours],
  candidates: [Candidate],
  free_seats: Size,
  opponents: Opponents,
) -> Draft {
  seated = Crowd.of(holders)
  var everyone = seated
  for candidate in candidates { everyone.add(candidate.hours) }
  is_picked = List.filled(candidates.size, false)
  Draft {
    holders,
    useful,
    candidates,
    free_seats,
    opponents,
    everyone,
    seated,
    picks: [],
    is_picked,
    filled: Set(),
    last_gains: candidates.map(candidate => candidate.gaps.size),
  }
}

fn Draft.seats_left(self) -> Int { @free_seats - @picks.size }

fn Draft.gain(self, candidate: Candidate) -> Int {
  candidate.gaps.count(gap => not @filled.has(gap))
}

// How many more people this hour needs before those who play then have enough opponents.
fn Draft.lacking(self, hour: Hour) -> Int { max(@opponents + 1 - @seated.at(hour), 0) }

// The hour that lacks the fewest people, among those that could ever have enough.
fn Draft.best_hour(self, usual: [Hour]) -> Hour? {
  claim if result is some(hour) { usual.has(hour) }

  usual.filter(hour => @everyone.at(hour) > @opponents).min_by(hour => @lacking(hour))
}

fn Draft.find_opponents_for(edit self, usual: [Hour]) {
  proved require @is_sound() and every hour in usual { @needs(hour) }
  claim @is_sound() and @continues(old self)

  hour = @best_hour(usual) else return
  if @lacking(hour) <= @seats_left() { @fill(hour) }
}

// Picks this candidate if there are seats for them and the opponents whom they need.
fn Draft.try_to_pick(edit self, at: Size) {
  proved require @is_sound() and at < @is_picked.size and not @is_picked[at]
  proved require @candidates[at].gaps.size > 0
  claim @is_sound() and @continues(old self)

  hour = @best_hour(@candidates[at].hours) else return
  if max(@lacking(hour), 1) > @seats_left() { return }
  @pick_for(hour, at)
  @fill(hour)
}

// Picks people who play at this hour until it has enough.
fn Draft.fill(edit self, hour: Hour) {
  proved require @waits_only_for(hour) and @needs(hour) and @lacking(hour) <= @seats_left()
  claim @is_sound() and @continues(old self)

  while @lacking(hour) > 0 {
    // Each pick takes one seat and leaves one fewer lacking, so the rest still fit.
    invariant @lacking(hour) <= @seats_left()

    at = @most_useful_at(hour) else panic("best_hour only gives an hour that can be filled")
    @pick_for(hour, at)
  }
}

fn Draft.pick_for(edit self, hour: Hour, at: Size) {
  proved require at < @is_picked.size and not @is_picked[at] and @candidates[at].hours.has(hour)
  proved require @waits_only_for(hour)
  claim @waits_only_for(hour) and @continues(old self)
  claim @picks.size == old @picks.size + 1 and @seated.at(hour) == (old @seated).at(hour) + 1

  @picks.push(at)
  @is_picked[at] = true
  @seated.add(@candidates[at].hours)

  // An invitee holds all of their pairs, even one that was only a gap for other people.
  @filled.extend(@candidates[at].traits.pairs())
}

fn Draft.most_useful_at(edit self, hour: Hour) -> Size? {
  claim if result is some(at) {
    at < @candidates.size and not @is_picked[at] and @candidates[at].hours.has(hour)
  }

  var best: Size? = none, best_gain = -1
  for at, candidate in @candidates {
    if @last_gains[at] <= best_gain or @is_picked[at] or not candidate.hours.has(hour) { continue }

    gain = @gain(candidate)
    @last_gains[at] = gain
    if gain > best_gain {
      best = at
      best_gain = gain
    }
  }

  best
}
