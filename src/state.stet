// The stored data, and the rules that every change to it has to pass.
import error
import json { Json }
import server/saved_state { Tx }
import server/store
import ./coverage { BuildNumber, Changes }
import ./hours { Crowd, Hours, Opponents }
import ./traits { Catalog, Traits }

// How the studio reaches a volunteer, such as an email address or a phone number.
pub type Contact = Text
  where 1 <= it.size <= 254 and it == it.trim(),
    "must have 1 to 254 bytes, and no space at either end"

pub data Volunteer { contact: Contact, token_hash: Text, traits: Traits, hours: Hours }

pub data VolunteerIndexes { contact: store.Index<Text>, token_hash: store.Index<Text> }

pub VolunteerIndexes is store.Indexes<Text, Volunteer> {
  fn add_keys(edit self, _id: Text, volunteer: Volunteer) {
    @contact.add_unique(volunteer.contact.lower_ascii())
    @token_hash.add_unique(volunteer.token_hash)
  }
}

pub data Published { changes: Changes, at: Moment }

// One place under the limit, which is an invitation that's open until that time.
pub data Seat { until: Moment }

pub type KeyLimit = Int where 0 <= it <= 5_000
pub type InvitationHours = Int where 1 <= it <= 720

pub data Policy is Json {
  key_limit: KeyLimit = 500,
  opponents: Opponents = 2,
  invitation_hours: InvitationHours = 48,
  is_paused: Bool = false,  // stops new invitations
}

pub fn Policy.invitation_time(self) -> Duration { 1h * @invitation_hours }

// The catalog is a table's only row, because every change would copy a plain field.
const catalog_key = "current"

pub type State {
  catalogs: store.Table<Text, Catalog> = store.Table(),
  pub volunteers: store.Table<Text, Volunteer, store.InMemory, VolunteerIndexes> = store.Table(),
  pub builds: store.Table<Int, Published> = store.Table(),  // by number
  pub seats: store.Table<Text, Seat> = store.Table(),       // by volunteer
  pub policy: Policy = Policy {},
}

pub State is store.Tables

pub const database = saved_state.Database<State>.new()

pub const volunteer_role = 0
pub const studio_role = 1

pub fn State.catalog(self) -> Catalog {
  @catalogs.get(catalog_key) else Catalog { phones: [], languages: [], networks: [] }
}

pub fn State.set_catalog(edit self, take catalog: Catalog) { @catalogs.put(catalog_key, catalog) }

pub fn State.newest_build(self) -> Int? { @builds.all().reversed().limit(1).keys().first() }

pub fn State.holder(self, id: Str) -> Volunteer {
  @volunteers.get(id) else panic("a rule says that every seat has a volunteer")
}

// When those who have seats play.
pub fn State.crowd(self) -> Crowd { Crowd.of(@seats.all().keys().map(id => @holder(id).hours)) }

fn newcomers_have_opponents(before: State, after: State) -> Bool {
  // Counting the crowd reads every seat, and most changes add none.
  if after.seats.all_changes(before.seats, (_, old_seat, _) => old_seat is not none) { return true }

  crowd = after.crowd()
  after.seats.all_changes(before.seats, (id, old_seat, _) => {
    old_seat is not none or crowd.has_opponents_for(after.holder(id).hours, after.policy.opponents)
  })
}

pub State is saved_state.Stored {
  keeps_jobs = true

  fn rules(before: State, after: State, edit tx: Tx) {
    // A new table won't compile until it's listed here.
    State { catalogs, volunteers, builds, seats, policy } = after

    tx.guard_rule(
      "live keys and open invitations never exceed the limit",
      seats.size() <= policy.key_limit,
    )

    seats_are_held = seats.all_changes(
      before.seats,
      (id, _, seat) => seat is none or volunteers.has(id),
    )
      and volunteers.all_changes(
        before.volunteers,
        (id, _, _) => volunteers.has(id) or not seats.has(id),
      )
    tx.guard_rule("every seat has a volunteer", seats_are_held)
    tx.guard_rule(
      "nobody is invited without opponents",
      seats_are_held and newcomers_have_opponents(before, after),
    )

    keeps_catalog = catalogs.all_changes(before.catalogs, (_, _, _) => false)
    tx.guard_rule(
      "only the studio sets the catalog and the policy",
      tx.role == studio_role or (keeps_catalog and policy == before.policy),
    )

    only_adds_builds = builds.all_changes(before.builds, (_, old_build, _) => {
      old_build is none and tx.role == studio_role
    })

    tx.guard_rule("only the studio publishes a build, and none is ever changed", only_adds_builds)

    only_own_details = volunteers.all_changes(before.volunteers, (id, _, _) => id == tx.user_id)
    tx.guard_rule(
      "a volunteer changes only their own details",
      tx.role == studio_role or only_own_details,
    )
  }

  // A token may be replaced while a request that used it is still running.
  fn check_caller(self, user: saved_state.AppUser, _now: Moment) {
    token_hash = user.key_hash else return
    if @volunteers.get(user.id)?.token_hash != token_hash {
      fail error.new(401, code: "token_revoked")
    }
  }
}
