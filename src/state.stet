// The stored data. rules.stet has the rules that every change to it has to pass.
part rules

import error
import json { Json }
import server/saved_state { Tx }
import server/store
import ./coverage { BuildNumber, Changes }
import ./hours { Crowd, Hour, Hours, Opponents }
import ./standing
import ./traits { Catalog, Traits }

// How the studio reaches a volunteer, such as an email address or a phone number.
pub type Contact = Text
  where 1 <= it.size <= 254 and it == it.trim(),
    "must have 1 to 254 bytes, and no space at either end"

pub data Volunteer {
  contact: Contact,
  token_hash: Text,
  traits: Traits,
  hours: Hours,
  rests_until: Moment? = none,    // They aren't invited before then.
  has_lapsed: Bool = false,       // whether a key or an invitation of theirs has ever gone unused
  spared_until: Moment? = none,   // They aren't asked to hand a key back before then.
  has_handed_back: Bool = false,  // whether they've done so since they were last invited
}

pub fn Volunteer.is_resting(self, now: Moment) -> Bool { @rests_until is some(end) and now < end }

pub fn Volunteer.is_spared(self, now: Moment) -> Bool { @spared_until is some(end) and now < end }

pub data VolunteerIndexes { contact: store.Index<Text>, token_hash: store.Index<Text> }

pub VolunteerIndexes is store.Indexes<Text, Volunteer> {
  fn add_keys(edit self, _id: Text, volunteer: Volunteer) {
    @contact.add_unique(volunteer.contact.lower_ascii())
    @token_hash.add_unique(volunteer.token_hash)
  }
}

pub data Published { changes: Changes, at: Moment }

pub type Outcome = played | could_not_play
pub data Report is Json { build: BuildNumber, outcome: Outcome, at: Moment }

pub type Term = Duration where it > 0s

// Whether a tester has reported replaced builds since they last reported the newest. If so, it has
// the earliest time that one of those was replaced. It's unrecorded before their first report, and
// in a seat that was saved without it, where the last report stands for them all.
pub type Lag = unrecorded | caught_up | since(Moment)

// The highest build that a tester couldn't play, until they play it or a later one, or it's
// recalled. It's unrecorded before their first report, and in a seat that was saved without it.
pub type Failure = unrecorded | cleared | on(BuildNumber)

// One place under the limit. Without a key, it's an invitation that's open until that time. With
// one, its tester is active until then.
pub data Seat {
  until: Moment,
  key: Text? = none,
  last_report: Report? = none,
  // The time that they were last given. A seat that was saved without it has the longest allowed.
  term: Term = 24h * 365,
  lag: Lag = :unrecorded,
  hand_back_by: Moment? = none,  // the deadline of an open request to hand the key back
  failure: Failure = :unrecorded,
}

pub type Status = waiting | invited | testing | resting

pub fn Seat.status(self) -> Status {
  if @key is none { :invited } else { :testing }
}

pub data SeatIndexes { key: store.Index<Text> }

pub SeatIndexes is store.Indexes<Text, Seat> {
  fn add_keys(edit self, _id: Text, seat: Seat) {
    if seat.key is some(key) { @key.add_unique(key) }
  }
}

pub type KeyLimit = Int where 0 <= it <= 5_000
pub type InvitationHours = Int where 1 <= it <= 720
pub type SilenceDays = Int where 1 <= it <= 365
pub type HandbackLimit = Int where 0 <= it <= 5_000

pub data Policy is Json {
  key_limit: KeyLimit = 500,
  opponents: Opponents = 2,
  invitation_hours: InvitationHours = 48,
  silence_days: SilenceDays = 7,
  is_paused: Bool = false,  // stops new invitations
  handback_limit: HandbackLimit = 100,
}

pub fn Policy.invitation_time(self) -> Term { 1h * @invitation_hours }
pub fn Policy.silence_time(self) -> Term { 24h * @silence_days }

// The catalog is a table's only row, because every change would copy a plain field.
const catalog_key = "current"

pub type State {
  pub catalogs: store.Table<Text, Catalog> = store.Table(),
  pub volunteers: store.Table<Text, Volunteer, store.InMemory, VolunteerIndexes> = store.Table(),
  pub builds: store.Table<BuildNumber, Published> = store.Table(),  // by number
  // Use these two through coverage.stet.
  pub plays: store.Table<Traits, BuildNumber> = store.Table(),
  pub earlier_plays: store.Table<Traits, List<BuildNumber>> = store.Table(),
  pub seats: store.Table<Text, Seat, store.InMemory, SeatIndexes> = store.Table(),  // by volunteer
  pub policy: Policy = Policy {},
  pub last_round: Moment? = none,
  pub probes: store.Table<Text, Text> = store.Table(),  // written only to see if there's space
}

pub State is store.Tables

pub const database = saved_state.Database<State>.new()

pub const volunteer_role = 0
pub const studio_role = 1

pub fn State.catalog(self) -> Catalog {
  @catalogs.get(catalog_key) else Catalog { phones: [], languages: [], networks: [] }
}

pub fn State.set_catalog(edit self, take catalog: Catalog) {
  claim @catalog() == old catalog

  @catalogs.put(catalog_key, catalog)
}

pub fn State.newest_build(self) -> BuildNumber? {
  claim if result is some(newest) { @builds.row(newest) is not none }
  claim every number: BuildNumber {
    if @builds.row(number) is not none { result is some(newest) and number <= newest }
  }

  @builds.all().reversed().limit(1).keys().first()
}

pub spec fn State.is_held(self, key: Text) -> Bool {
  any id: Text { @seats.row(id)?.key == key }
}

pub fn State.is_live(self, key: Text) -> Bool {
  claim result == @is_held(key)

  @seats.count_by(it => it.key, key) > 0
}

// The rule on the limit counts seats. This says that it also limits the keys that work.
pub proof fn State.live_keys_fit_in_seats(self, keys: [Text]) {
  require keys.all_distinct(key => key), every key in keys { @is_held(key) }
  claim keys.size + @seats.entries().count(((_, seat)) => seat.key is none) <= @seats.size()

  spec held =
    @seats.entries().filter(((_, seat)) => seat.key is not none).map(((_, seat)) => seat.key)
  pigeonhole(keys, key => some(key), held)
}

pub fn State.holder(self, id: Str) -> Volunteer {
  @volunteers.get(id) else panic("a rule says that every seat has a volunteer")
}

pub spec fn plays_at(state: State, id: Text, hour: Hour) -> Bool {
  state.volunteers.row(id) is some(volunteer) and volunteer.hours.has(hour)
}

pub fn State.holders_hours(self) -> List<Hours> { @seats.all().keys().map(id => @holder(id).hours) }

// The rule on opponents counts with this, so it mustn't share a mistake with the planner's input.
pub fn State.crowd(self) -> Crowd {
  claim every hour: Hour {
    result.at(hour) == @seats.entries()
      .count(((id, _)) => @volunteers.row(id) is some(holder) and holder.hours.has(hour))
  }

  Crowd.of(@holders_hours())
}
