// Takes the service and the model through the same drawn history, in which weeks pass, and compares
// them after every request and every round.
import error
import random
import server/saved_state { Tx }
import ./builds { Changed, NewBuild }
import ./handbacks
import ./hours { Hour, Hours }
import ./model { Model, Person, Release }
import ./overview
import ./rounds { Round }
import ./seats
import ./state { Outcome, Policy, State, Volunteer, studio_role, volunteer_role }
import ./traits { Catalog, Kind, Name, Trait, Traits }
import ./volunteers

// The kinds share their names, so that one could be mistaken for another.
const names: List<Name> = ["a", "b", "c"]

type History {
  rng: random.Rng,
  now: Moment = Moment.from_seconds(1_800_000_000),
  state: State = State {},
  model: Model = Model { policy: Policy {}, catalog: [] },
  keys: List<Text> = [],  // every key that was ever offered
  enrolled: Int = 0,
}

fn History.pick<T: Copy>(edit self, choices: [T]) -> T { choices[@rng.below(choices.size)] }

fn History.draw_traits(edit self) -> Traits {
  Traits { phone: @pick(names), language: @pick(names[..2]), network: @pick(names[..2]) }
}

fn History.draw_hours(edit self) -> Hours {
  Set.of(List.filled_by(1 + @rng.below(2), _ => Hour(@rng.below(3)))).keys()
}

// Each name is in the list this many times in ten.
fn History.draw_names(edit self, chance: Int) -> List<Name> {
  names.filter(_ => @rng.below(10) < chance)
}

fn as_traits(phones: [Name], languages: [Name], networks: [Name]) -> List<Trait> {
  phones.map(name => Trait { kind: :phone, name })
    + languages.map(name => Trait { kind: :language, name })
    + networks.map(name => Trait { kind: :network, name })
}

// Makes a change as the store would, and returns whether it was accepted.
fn History.change(edit self, caller: Str, make: fn(edit State, edit Tx) fails error.Error) -> Bool {
  role = if caller == "studio" { studio_role } else { volunteer_role }
  var after = copy @state, tx = saved_state.fake_tx(caller, @now, role)
  make(edit after, edit tx) catch _ { return false }
  saved_state.run_rules(@state, after, edit tx)
  expect tx.broken_rule is none
  @state = after
  true
}

fn History.compare(self) {
  listed = overview.testers(@state).testers
  holders = @model.holders()
  expect listed.map(it => (it.id, it.until, it.status is :testing))
    == holders.map(it => (it.id, it.deadline else panic("a holder has one"), it.key is not none))
  expect @keys.all(key => @state.is_live(key) == holders.any(it => it.key == key))

  for at, tester in listed {
    expect tester.hand_back_by == holders[at].hand_back_by
    expect tester.is_finished == @model.is_finished(holders[at])
    expect tester.has_opponents == holders[at].hours.any(hour => {
      holders.count(other => other.id != tester.id and other.hours.has(hour))
        >= @model.policy.opponents
    })
  }

  uncovered = overview.coverage_report(@state).uncovered
  expected = @model.uncovered()
  expect uncovered.size == expected.size
  for pair in expected {
    name_of = [pair.first, pair.second]
    reported = uncovered.first_where(
      gap => name_of.all(
        item => item.name == match item.kind {
          :phone => gap.phone
          :language => gap.language
          :network => gap.network
        }
      )
    )
    expect reported?.failing == @model.failing_with(pair).size
    expect reported?.is_stale == @model.plays.any(((played, _)) => played == pair)
  }
}

fn History.run_round(edit self) {
  var round: Round? = none
  expect @change("", (state, tx) => { round = rounds.run(edit state, tx.now) })
  expect round == @model.round(@now)
}

// Rounds come as seldom as they can without it being an outage.
fn History.wait_until(edit self, end: Moment) {
  while @now < end {
    halves = @model.holders().filter(it => it.key is none).map(it => it.time_given / 2)
    @now = min(end, @now + min(halves.min() else 6h, 6h))
    @run_round()
  }
}

fn History.pass_time(edit self) {
  ends = @model.people.filter_map(it => it.deadline)
    + @model.people.filter_map(it => it.rests_until)
    + @model.releases.map(it => it.at + 72h)
    + @model.people.filter_map(it => it.hand_back_by)
    + @model.people.filter_map(it => it.refused_at.map(at => at + 24h * 14))
  match @rng.below(10) {
    0 => @now += @pick([1h, 150m, 150m + 1ms, 6h, 6h + 1ms, 72h, 24h * 20])  // with no rounds
    1 => @now -= @pick([1ms, 2h, 6h, 6h + 1ms, 24h * 20])  // The clock is set back.
    2..=4 => if ends.filter(end => end > @now).min() is some(next) {
      @wait_until(next - @pick([0ms, 1ms]))
    }
    else => @wait_until(@now + @pick([5m, 1h, 7h, 24h, 48h]))
  }
}

fn History.set_catalog(edit self) {
  catalog = Catalog { phones: @draw_names(9), languages: @draw_names(9), networks: @draw_names(9) }
  expect @change("studio", (state, _) => state.set_catalog(catalog))
  @model.catalog = as_traits(catalog.phones, catalog.languages, catalog.networks)
}

fn History.set_policy(edit self, invitation_hours: List<Int> = [5, 48, 100]) {
  policy = Policy {
    key_limit: 2 + @rng.below(7),
    opponents: 1 + @rng.below(2),
    invitation_hours: @pick(invitation_hours),
    silence_days: @pick([2, 7, 10]),
    is_paused: @rng.below(8) == 0,
    handback_limit: @pick([0, 1, 2, 100, 100]),
  }

  expect @change("studio", (state, _) => seats.set_policy(edit state, policy))
    == @model.set_policy(policy)
}

fn History.publish(edit self) {
  number = max((@model.releases.last()?.number else 0) + @pick([-1, 0, 1, 1, 1, 2]), 1)
  changed = Changed { phones: @draw_names(2), languages: @draw_names(2), networks: @draw_names(2) }
  changes = if @rng.below(4) == 0 { none } else { some(changed) }
  release = Release {
    number,
    at: @now,
    changes: changes.map(it => as_traits(it.phones, it.languages, it.networks)),
  }

  expect @change(
    "studio",
    (state, tx) => builds.publish(edit state, NewBuild { number, changes }, tx.now),
  ) == @model.publish(release)
}

fn History.recall(edit self) {
  number = max((@model.releases.last()?.number else 0) + @pick([-1, 0, 0, 0, 1]), 1)
  expect @change("studio", (state, _) => builds.recall(edit state, number)) == @model.recall(number)
}

fn History.publish_and_recall(edit self) {
  (report, count) = (overview.coverage_report(@state), @model.releases.size)
  @publish()
  while @model.releases.size > count { @recall() }

  expect overview.coverage_report(@state) == report
}

// A fake change can't make ids that sort by enrolment, so this makes its own.
fn History.enroll(edit self) {
  @enrolled += 1
  (id, traits, hours) = (@enrolled.zero_pad(3), @draw_traits(), @draw_hours())
  if @model.enroll(Person { id, traits, hours }) {
    volunteer = Volunteer { contact: id, token_hash: id, traits, hours }
    expect @change("studio", (state, _) => state.volunteers.insert(id, volunteer))
  }
}

fn History.position_of(self, id: Str) -> Size {
  @model.people.find_where(it => it.id == id) else panic("only those who are enrolled are picked")
}

fn History.accept(edit self, id: Str) {
  key = "key {@keys.size}"
  @keys.push(key)
  expect @change(id, (state, tx) => seats.accept(edit state, tx, key))
    == @model.accept(@position_of(id), key, @now)
}

fn History.report(edit self, id: Str, build: Int, has_played: Bool) {
  outcome: Outcome = if has_played { :played } else { :could_not_play }
  expect @change(id, (state, tx) => seats.report(edit state, tx, build, outcome))
    == @model.report(@position_of(id), build, has_played, @now)
}

fn History.give_up(edit self, id: Str) {
  expect @change(id, (state, tx) => seats.give_up(edit state, tx))
    == @model.give_up(@position_of(id), @now)
}

fn History.answer(edit self, id: Str) {
  at = @position_of(id)
  if @rng.below(2) == 0 {
    expect @change(id, (state, tx) => handbacks.hand_back(edit state, tx)) == @model.hand_back(at)
  } else {
    expect @change(id, (state, tx) => handbacks.refuse(edit state, tx)) == @model.refuse(at, @now)
  }
}

// It's mostly those who have a seat who do anything.
fn History.act_as_volunteer(edit self) {
  callers = @model.people + @model.holders().flat_map(it => List.filled(6, it))
  if callers.is_empty() { return }
  Person { id, traits, .. } = @pick(callers)
  at = @position_of(id)
  match @rng.below(22) {
    0..=6 => @accept(id)
    7..=15 => {
      numbers = @model.releases.map(it => it.number)
      build = @pick(numbers + numbers.last_items(1) + [99])
      @report(id, build, @rng.below(3) == 0)
    }
    16..=17 => {
      (new_traits, hours) = (@pick([traits, @draw_traits()]), @draw_hours())
      expect @change(id, (state, tx) => volunteers.describe(edit state, tx, new_traits, hours))
        == @model.describe(at, new_traits, hours, @now)
    }
    18 => @give_up(id)
    19..=20 => @answer(id)
    else => {
      expect @change(id, (state, tx) => volunteers.leave(edit state, tx))
      @model.people.remove(at)
    }
  }
}

test "requests and rounds follow the rules through a drawn history" (seed: u64) {
  var history = History { rng: random.new(seed) }
  history.set_catalog()
  history.set_policy()
  for _ in 0..12 { history.enroll() }

  for _ in 0..150 {
    match history.rng.below(42) {
      0 => history.set_catalog()
      1 => history.set_policy()
      2..=3 => history.enroll()
      4..=7 => history.publish()
      8..=9 => history.run_round()
      10..=19 => history.pass_time()
      20 => history.recall()
      21 => history.publish_and_recall()
      else => history.act_as_volunteer()
    }

    history.compare()
  }
}

// Above, seats are scarce and few testers report often. Here it's their reports that decide who is
// invited.
test "rounds follow the rules while testers struggle to keep up with the builds" (seed: u64) {
  var history = History { rng: random.new(seed) }
  history.set_catalog()
  for _ in 0..20 { history.enroll() }

  for _ in 0..12 {
    history.publish()
    history.wait_until(history.now + history.pick([1h, 24h, 36h]))
    if history.rng.below(4) == 0 { history.pass_time() }
    recent = history.model.releases.last_items(3).map(it => it.number)
    if recent.is_empty() { continue }

    for holder in history.model.holders() {
      if history.rng.below(4) == 0 { continue }
      history.accept(holder.id)
      history.report(holder.id, history.pick(recent), history.rng.below(4) == 0)
    }

    history.run_round()
    history.compare()
  }
}

// Here testers finish soon and seats are short, so that many are asked.
test "requests and rounds follow the rules while testers are asked for their keys" (seed: u64) {
  var history = History { rng: random.new(seed) }
  history.set_catalog()
  history.set_policy()
  for _ in 0..20 { history.enroll() }

  for _ in 0..25 {
    match history.rng.below(8) {
      0 => history.set_policy()
      1..=3 => history.publish()
      else => history.act_as_volunteer()
    }

    newest = history.model.releases.last()?.number else continue
    for holder in history.model.holders() {
      history.accept(holder.id)
      if history.rng.below(8) != 0 { history.report(holder.id, newest, true) }
    }

    history.run_round()
    history.compare()
    if history.rng.below(2) == 0 { history.pass_time() }
    for holder in history.model.holders().filter(it => it.hand_back_by is not none) {
      match history.rng.below(6) {
        0..=2 => history.answer(holder.id)
        3 => history.give_up(holder.id)
        else => {}
      }
    }

    history.compare()
  }
}

// Here builds are recalled after they've been played, often several in a row, and their numbers are
// used again.
test "rounds and coverage follow the rules while builds are recalled" (seed: u64) {
  var history = History { rng: random.new(seed) }
  history.set_catalog()
  for _ in 0..16 { history.enroll() }

  for _ in 0..12 {
    for _ in 0..history.rng.below(4) { history.publish() }

    history.wait_until(history.now + history.pick([1h, 24h, 72h]))
    if history.rng.below(4) == 0 { history.pass_time() }
    recent = history.model.releases.last_items(3).map(it => it.number)
    if recent.is_empty() { continue }

    for holder in history.model.holders() {
      history.accept(holder.id)
      for _ in 0..history.rng.below(3) {
        history.report(holder.id, history.pick(recent), history.rng.below(2) == 0)
      }
    }

    history.publish_and_recall()
    for _ in 0..history.rng.below(3) {
      history.recall()
      history.compare()
    }

    history.run_round()
  }
}

// Here every build is recalled again and again, while testers have keys with different terms.
test "deadlines follow the rules while there's no build" (seed: u64) {
  var history = History { rng: random.new(seed) }
  history.set_catalog()
  for _ in 0..12 { history.enroll() }

  for _ in 0..6 {
    history.publish()
    history.compare()
    history.run_round()
    for holder in history.model.holders() {
      if history.rng.below(4) != 0 { history.accept(holder.id) }
    }

    history.pass_time()
    while not history.model.releases.is_empty() { history.recall() }

    for _ in 0..history.rng.below(8) {
      match history.rng.below(6) {
        0 => history.set_policy()
        1 => history.act_as_volunteer()
        else => history.pass_time()
      }

      history.compare()
    }
  }
}

// Here invitations are short, and so are the gaps between rounds.
test "deadlines follow the rules through short outages" (seed: u64) {
  var history = History { rng: random.new(seed) }
  history.set_catalog()
  for _ in 0..20 { history.enroll() }

  short: List<Int> = [1, 4, 11, 12, 13]
  history.set_policy(invitation_hours: short)
  for _ in 0..40 {
    match history.rng.below(8) {
      0 => history.set_policy(invitation_hours: short)
      1 => history.publish()
      2 => history.act_as_volunteer()
      else => {
        history.now += history.pick([30m, 2h, 330m, 6h]) + history.pick([0ms, 1ms])
        history.run_round()
      }
    }

    history.compare()
  }
}
