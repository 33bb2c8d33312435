// The stored data, and the rules that every change to it has to pass.
import error
import json { Json }
import server/saved_state { Tx }
import server/store
import ./coverage { Build, BuildNumber, Changes, Play }
import ./hours { Crowd, Hours, Opponents }
import ./traits { Catalog, Traits }

// How the studio reaches a volunteer, such as an email address or a phone number.
pub type Contact = Text
  where 1 <= it.size <= 254 and it == it.trim(),
    "must have 1 to 254 bytes, and no space at either end"

pub data Volunteer {
  contact: Contact,
  token_hash: Text,
  traits: Traits,
  hours: Hours,
  rests_until: Moment? = none,  // They aren't invited before then.
  has_lapsed: Bool = false,     // whether a key or an invitation of theirs has ever gone unused
}

pub fn Volunteer.is_resting(self, now: Moment) -> Bool { @rests_until is some(end) and now < end }

// All that a round has no business changing.
fn Volunteer.details(self) -> Volunteer {
  Volunteer { ..self, rests_until: none, has_lapsed: false }
}

pub data VolunteerIndexes { contact: store.Index<Text>, token_hash: store.Index<Text> }

pub VolunteerIndexes is store.Indexes<Text, Volunteer> {
  fn add_keys(edit self, _id: Text, volunteer: Volunteer) {
    @contact.add_unique(volunteer.contact.lower_ascii())
    @token_hash.add_unique(volunteer.token_hash)
  }
}

pub data Published { changes: Changes, at: Moment }

pub type Outcome = played | could_not_play
pub data Report is Json { build: BuildNumber, outcome: Outcome, at: Moment }

// One place under the limit. Without a key, it's an invitation that's open until that time. With
// one, its tester is active until then.
pub data Seat { until: Moment, key: Text? = none, last_report: Report? = none }

pub type Status = waiting | invited | testing | resting

pub fn Seat.status(self) -> Status {
  if @key is none { :invited } else { :testing }
}

pub data SeatIndexes { key: store.Index<Text> }

pub SeatIndexes is store.Indexes<Text, Seat> {
  fn add_keys(edit self, _id: Text, seat: Seat) {
    if seat.key is some(key) { @key.add_unique(key) }
  }
}

pub type KeyLimit = Int where 0 <= it <= 5_000
pub type InvitationHours = Int where 1 <= it <= 720
pub type SilenceDays = Int where 1 <= it <= 365

pub data Policy is Json {
  key_limit: KeyLimit = 500,
  opponents: Opponents = 2,
  invitation_hours: InvitationHours = 48,
  silence_days: SilenceDays = 7,
  is_paused: Bool = false,  // stops new invitations
}

pub fn Policy.invitation_time(self) -> Duration { 1h * @invitation_hours }
pub fn Policy.silence_time(self) -> Duration { 24h * @silence_days }

// The catalog is a table's only row, because every change would copy a plain field.
const catalog_key = "current"

pub type State {
  pub catalogs: store.Table<Text, Catalog> = store.Table(),
  pub volunteers: store.Table<Text, Volunteer, store.InMemory, VolunteerIndexes> = store.Table(),
  pub builds: store.Table<BuildNumber, Published> = store.Table(),  // by number
  pub plays: store.Table<Traits, BuildNumber> = store.Table(),  // the newest played with each
  pub seats: store.Table<Text, Seat, store.InMemory, SeatIndexes> = store.Table(),  // by volunteer
  pub policy: Policy = Policy {},
  pub last_round: Moment? = none,
}

pub State is store.Tables

pub const database = saved_state.Database<State>.new()

pub const volunteer_role = 0
pub const studio_role = 1

pub fn State.catalog(self) -> Catalog {
  @catalogs.get(catalog_key) else Catalog { phones: [], languages: [], networks: [] }
}

pub fn State.set_catalog(edit self, take catalog: Catalog) { @catalogs.put(catalog_key, catalog) }

pub fn State.newest_build(self) -> Int? { @builds.all().reversed().limit(1).keys().first() }

pub fn State.all_builds(self) -> List<Build> {
  @builds.all().to_list().map(((number, build)) => Build { number, changes: build.changes })
}

pub fn State.all_plays(self) -> List<Play> {
  @plays.all().to_list().map(((traits, build)) => Play { traits, build })
}

pub fn State.holder(self, id: Str) -> Volunteer {
  @volunteers.get(id) else panic("a rule says that every seat has a volunteer")
}

// When those who have seats play.
pub fn State.crowd(self) -> Crowd { Crowd.of(@seats.all().keys().map(id => @holder(id).hours)) }

fn newcomers_have_opponents(before: State, after: State) -> Bool {
  // Counting the crowd reads every seat, and most changes add none.
  if after.seats.all_changes(before.seats, (_, old_seat, _) => old_seat is not none) { return true }

  crowd = after.crowd()
  after.seats.all_changes(before.seats, (id, old_seat, _) => {
    old_seat is not none or crowd.has_opponents_for(after.holder(id).hours, after.policy.opponents)
  })
}

pub State is saved_state.Stored {
  keeps_jobs = true

  fn rules(before: State, after: State, edit tx: Tx) {
    // A new table won't compile until it's listed here.
    State { catalogs, volunteers, builds, plays, seats, policy, last_round: _ } = after

    tx.guard_rule(
      "live keys and open invitations never exceed the limit",
      seats.size() <= policy.key_limit,
    )

    // This spells out who is active, so that it doesn't share a mistake with the code.
    keeps_active_testers = seats.all_changes(before.seats, (id, old_seat, new_seat) => {
      was = old_seat else return true
      if was.key is none or was.until <= tx.now or id == tx.user_id { return true }
      new_seat is some(seat) and seat.key == was.key and seat.until >= was.until
    })

    tx.guard_rule("an active tester is never dropped", keeps_active_testers)

    keys_are_accepted = seats.all_changes(before.seats, (id, old_seat, new_seat) => {
      if new_seat?.key is none or new_seat?.key == old_seat?.key { return true }
      id == tx.user_id and old_seat is some(was) and was.key is none and tx.now < was.until
    })

    tx.guard_rule("a key only comes from accepting an open invitation", keys_are_accepted)

    plays_are_real = plays.all_changes(before.plays, (traits, old_build, new_build) => {
      build = new_build else return false
      seat = seats.get(tx.user_id) else return false
      report = seat.last_report else return false
      seat.key is not none
        and volunteers.get(tx.user_id)?.traits == traits
        and builds.has(build)
        and report.build == build
        and report.outcome is :played
        and build >= (old_build else 0)
    })

    tx.guard_rule("a play is saved only when a tester with those traits reports it", plays_are_real)

    // Otherwise one tester could go through the catalog, and cover every pair.
    keeps_traits = volunteers.all_changes(before.volunteers, (id, was, volunteer) => {
      was?.traits == volunteer?.traits or seats.get(id)?.key is none
    })

    tx.guard_rule("a tester's traits stay the same while they have a key", keeps_traits)

    seats_are_held = seats.all_changes(
      before.seats,
      (id, _, seat) => seat is none or volunteers.has(id),
    )
      and volunteers.all_changes(
        before.volunteers,
        (id, _, _) => volunteers.has(id) or not seats.has(id),
      )
    tx.guard_rule("every seat has a volunteer", seats_are_held)
    tx.guard_rule(
      "nobody is invited without opponents",
      seats_are_held and newcomers_have_opponents(before, after),
    )

    keeps_catalog = catalogs.all_changes(before.catalogs, (_, _, _) => false)
    tx.guard_rule(
      "only the studio sets the catalog and the policy",
      tx.role == studio_role or (keeps_catalog and policy == before.policy),
    )

    only_adds_builds = builds.all_changes(before.builds, (_, old_build, _) => {
      old_build is none and tx.role == studio_role
    })

    tx.guard_rule("only the studio publishes a build, and none is ever changed", only_adds_builds)

    only_own_rows = volunteers.all_changes(before.volunteers, (id, _, _) => id == tx.user_id)
      and seats.all_changes(before.seats, (id, _, _) => id == tx.user_id)
    is_round = tx.user_id == ""
      and volunteers.all_changes(before.volunteers, (_, was, volunteer) => {
        was?.details() == volunteer?.details()
      })

    tx.guard_rule(
      "a volunteer changes only their own details and seat",
      tx.role == studio_role or is_round or only_own_rows,
    )
  }

  // A token may be replaced while a request that used it is still running.
  fn check_caller(self, user: saved_state.AppUser, _now: Moment) {
    token_hash = user.key_hash else return
    if @volunteers.get(user.id)?.token_hash != token_hash {
      fail error.new(401, code: "token_revoked")
    }
  }
}
