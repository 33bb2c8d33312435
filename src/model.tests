// The rules in NOTES.md and README.md, the slow and plain way. It shares only types with the
// service.
import ./hours { Hours }
import ./planner { Candidate }
import ./rounds { Round }
import ./slow_planner
import ./state { Policy }
import ./traits { Pair, Trait, Traits }

pub data Person {
  id: Text,
  traits: Traits,
  hours: Hours,
  deadline: Moment? = none,  // They have one while they have a key or an invitation.
  time_given: Duration = 0s,
  key: Text? = none,
  reports: List<Reported> = [],  // all that were made with this key
  rests_until: Moment? = none,
  has_lapsed: Bool = false,
  hand_back_by: Moment? = none,
  refused_at: Moment? = none,
  comes_first: Bool = false,
}

// `replaced_at` is when the next build was published, unless this counts as a report of the newest.
pub data Reported {
  build: Int,
  replaced_at: Moment?,
  has_played: Bool,
  at: Moment,
  is_forgotten: Bool = false,  // as a failure, after a recall
}

// Without `changes`, it changes everything.
pub data Release { number: Int, at: Moment, changes: List<Trait>? }

pub data Model {
  policy: Policy,
  catalog: List<Trait>,
  people: List<Person> = [],  // in the order of enrolment
  releases: List<Release> = [],
  plays: List<(Pair, Int)> = [],  // each pair with each build that it was played on
  tested: List<Pair> = [],
  last_round: Moment? = none,
}

fn each_trait(traits: Traits) -> List<Trait> {
  [
    Trait { kind: :phone, name: traits.phone },
    Trait { kind: :language, name: traits.language },
    Trait { kind: :network, name: traits.network },
  ]
}

fn pairs_among(items: [Trait]) -> List<Pair> {
  items.flat_map(first => {
    items.filter(second => Int(first.kind) < Int(second.kind)).map(second => Pair { first, second })
  })
}

fn Person.pairs(self) -> List<Pair> { pairs_among(each_trait(@traits)) }

fn Person.third_trait(self, pair: Pair) -> Trait {
  each_trait(@traits).filter(item => item != pair.first and item != pair.second)[0]
}

fn Person.give_time(edit self, time: Duration, now: Moment) {
  @deadline = now + time
  @time_given = time
}

fn Person.lose_seat(edit self) {
  @deadline = none
  @key = none
  @reports = []
  @hand_back_by = none
}

fn Person.refuse(edit self, now: Moment) {
  @hand_back_by = none
  @refused_at = now
}

fn Release.makes_stale(self, pair: Pair) -> Bool {
  changed = @changes else return true
  changed.has(pair.first) or changed.has(pair.second)
}

fn Model.start_of_term(self, now: Moment) -> Moment {
  if @last_round is some(last) and last > now { last } else { now }
}

fn Model.renew(edit self, at: Size, now: Moment) {
  @people[at].give_time(24h * @policy.silence_days, @start_of_term(now))
}

fn Model.is_behind(self, person: Person) -> Bool {
  last = person.reports.last() else return false
  caught_up = person.reports.find_last_where(it => it.replaced_at is none) else -1
  person.reports[caught_up + 1..].any(it => it.replaced_at is some(then) and last.at - then >= 72h)
}

// The builds that they couldn't play, unless they've since played that build or a later one.
fn Person.failures(self) -> List<Int> {
  var builds = List<Int>()
  for at, report in @reports {
    is_mended = @reports[at..].any(it => it.has_played and it.build >= report.build)
    if not is_mended and not report.is_forgotten { builds.push(report.build) }
  }

  builds
}

fn Model.is_failing(self, person: Person) -> Bool {
  (not person.failures().is_empty() or person.reports.last()?.has_played == false)
    and not @is_behind(person)
}

pub fn Model.failing_with(self, pair: Pair) -> List<Person> {
  @people.filter(it => @is_failing(it) and it.pairs().has(pair))
}

fn Model.is_worth_trying(self, pair: Pair, candidate: Person) -> Bool {
  thirds = @failing_with(pair).map(it => it.third_trait(pair))
  thirds.size < 2
    or (thirds.all(it => it == thirds[0]) and candidate.third_trait(pair) != thirds[0])
}

fn Model.lists(self, traits: Traits) -> Bool { each_trait(traits).all(item => @catalog.has(item)) }

pub fn Model.holders(self) -> List<Person> { @people.filter(person => person.deadline is not none) }

pub fn Model.uncovered(self) -> List<Pair> {
  pairs_among(@catalog).filter(pair => not @tested.has(pair))
}

pub fn Model.is_finished(self, person: Person) -> Bool {
  uncovered = @uncovered()
  not person.reports.is_empty() and not person.pairs().any(pair => uncovered.has(pair))
}

// Each request returns whether it's accepted. `at` is a position in `people`.

pub fn Model.enroll(edit self, take person: Person) -> Bool {
  if not @lists(person.traits) { return false }
  @people.push(person)
  true
}

pub fn Model.describe(edit self, at: Size, traits: Traits, hours: Hours, now: Moment) -> Bool {
  if traits != @people[at].traits {
    if @people[at].key is not none or not @lists(traits) { return false }
    if @people[at].deadline is not none {
      @people[at].rests_until = now + 1h * @policy.invitation_hours
    }

    @people[at].lose_seat()
  }

  @people[at].traits = traits
  @people[at].hours = hours
  true
}

pub fn Model.accept(edit self, at: Size, key: Str, now: Moment) -> Bool {
  if @people[at].key is not none { return true }
  if (@people[at].deadline else now) <= now { return false }
  @people[at].key = key
  @renew(at, now)
  true
}

pub fn Model.give_up(edit self, at: Size, now: Moment) -> Bool {
  if @people[at].deadline is none { return false }
  if @hand_back(at) { return true }
  @people[at].lose_seat()
  @people[at].rests_until = now + 24h * 14
  true
}

pub fn Model.hand_back(edit self, at: Size) -> Bool {
  if @people[at].hand_back_by is none { return false }
  @people[at].lose_seat()
  @people[at].rests_until = none
  @people[at].comes_first = true
  true
}

pub fn Model.refuse(edit self, at: Size, now: Moment) -> Bool {
  if @people[at].hand_back_by is none { return false }
  @people[at].refuse(now)
  true
}

pub fn Model.report(edit self, at: Size, build: Int, has_played: Bool, now: Moment) -> Bool {
  if @people[at].key is none or not @releases.any(it => it.number == build) { return false }
  later = @releases.filter(it => it.number > build)
  @renew(at, now)
  @people[at].reports.push(Reported { build, replaced_at: later.first()?.at, has_played, at: now })
  for pair in @people[at].pairs() {
    if has_played { @plays.push_unique((pair, build)) }
    if has_played and not later.any(it => it.makes_stale(pair)) { @tested.push_unique(pair) }
  }

  true
}

pub fn Model.publish(edit self, take release: Release) -> Bool {
  if @releases.any(it => it.number >= release.number) { return false }
  if release.changes is some(changed) and changed.any(item => not @catalog.has(item)) {
    return false
  }

  for at in 0..@people.size {
    if not @releases.is_empty() or @people[at].key is none { continue }
    full_term = @start_of_term(release.at) + 24h * @policy.silence_days
    if @people[at].deadline is some(end) and end < full_term { @renew(at, release.at) }
  }

  @tested.retain(pair => not release.makes_stale(pair))
  @releases.push(release)
  true
}

pub fn Model.recall(edit self, number: Int) -> Bool {
  if @releases.last()?.number != number { return false }
  _ = @releases.pop()
  @plays.retain(((_, build)) => build != number)
  @tested = []
  for (pair, build) in @plays {
    if not @releases.any(it => it.number > build and it.makes_stale(pair)) {
      @tested.push_unique(pair)
    }
  }

  for edit person in @people {
    if person.failures().max() != number { continue }
    for edit report in person.reports { report.is_forgotten = true }
  }

  newest = @releases.last()?.number else return true
  for edit person in @people {
    if person.reports.last()?.build == newest {
      person.reports[person.reports.size - 1].replaced_at = none
    }
  }

  true
}

pub fn Model.set_policy(edit self, policy: Policy) -> Bool {
  if policy.key_limit < @holders().size { return false }
  @policy = policy
  true
}

pub fn Model.round(edit self, now: Moment) -> Round {
  (withdrawn, invited) = @withdraw_and_invite(now, @policy.key_limit)

  var unlimited = copy self
  _ = unlimited.withdraw_and_invite(now, 1_000_000)
  shortfall = max(unlimited.holders().size - @policy.key_limit, 0)
  for edit person in @people {
    if person.hand_back_by is some(deadline) and now >= deadline { person.refuse(now) }
  }

  chosen = @choose_to_ask(min(shortfall, @policy.handback_limit), now)
  for edit person in @people {
    if not chosen.any(it => it.id == person.id) {
      person.hand_back_by = none
    } else if person.hand_back_by is none {
      person.hand_back_by = now + 1h * @policy.invitation_hours
    }
  }

  asked = chosen.filter(it => it.hand_back_by is none).map(it => it.id)
  Round { withdrawn, invited, asked, shortfall }
}

fn Model.choose_to_ask(self, most: Int, now: Moment) -> List<Person> {
  finished = @people
    .filter(it => @is_finished(it) and not (it.refused_at is some(then) and now - then < 24h * 14))
    .sorted_by(it => it.hand_back_by is none)
  var chosen = List<Person>()
  for person in finished {
    others = @holders().filter(it => it != person and not chosen.has(it))
    if person.hours.all(hour => others.count(it => it.hours.has(hour)) > @policy.opponents) {
      chosen.push(person)
    }
  }

  copy chosen.first_items(most)
}

// Returns the ids of those who are withdrawn, and of those who are invited.
fn Model.withdraw_and_invite(edit self, now: Moment, limit: Int) -> (List<Text>, List<Text>) {
  gap = now - (@last_round else now)
  @last_round = now
  var withdrawn = List<Text>()
  for edit person in @people {
    is_outage = gap > 6h or (person.key is none and gap > person.time_given / 2)
    deadline = (person.deadline else continue) + (if is_outage { gap } else { 0s })
    is_too_far = deadline - now > person.time_given + 6h
    person.deadline = if is_too_far { now + person.time_given } else { deadline }
    if now < deadline or (person.key is not none and @releases.is_empty()) { continue }
    person.lose_seat()
    person.rests_until = now + 24h * 14
    person.has_lapsed = true
    withdrawn.push(person.id)
  }

  invited = @invitees(now, limit)
  for edit person in @people {
    if not invited.has(person.id) { continue }
    person.give_time(1h * @policy.invitation_hours, now)
    person.comes_first = false
  }

  (withdrawn, invited)
}

fn Model.invitees(self, now: Moment, limit: Int) -> List<Text> {
  if @policy.is_paused or @releases.is_empty() { return [] }
  holders = @holders()
  taken_care_of = @tested
    + holders.filter(it => not @is_behind(it) and not @is_failing(it)).flat_map(it => it.pairs())
  free = @people
    .filter(it => it.deadline is none and @lists(it.traits))
    .filter(it => not (it.rests_until is some(end) and now < end))
  waiting = free.filter(it => it.comes_first)
    + free.filter(it => not it.comes_first).sorted_by(it => it.has_lapsed)
  candidates = waiting.map(it => Candidate {
    traits: it.traits,
    hours: it.hours,
    gaps: it.pairs().filter(pair => not taken_care_of.has(pair) and @is_worth_trying(pair, it)),
  })

  uncovered = @uncovered()
  useful = holders.filter(it => it.key is not none or it.pairs().any(pair => uncovered.has(pair)))
  free_seats = limit - holders.size
  slow_planner.choose(
    holders.map(it => it.hours),
    useful.map(it => it.hours),
    candidates,
    free_seats,
    @policy.opponents,
  ).map(at => waiting[at].id)
}
