// Enrolling volunteers, and keeping what they say about themselves.
import error
import json { Json }
import server/saved_state { Tx }
import ./hours { Hours }
import ./state { Contact, State, Volunteer }
import ./traits { Name, Traits, lists_all }

// Rounds were timed with this many.
const max_volunteers = 100_000

// What a volunteer says about themselves, as it's sent and shown.
pub data Profile is Json { phone: Name, language: Name, network: Name, hours: Hours }

pub spec fn Profile.describes(self, traits: Traits, hours: Hours) -> Bool {
  @phone == traits.phone
    and @language == traits.language
    and @network == traits.network
    and @hours == hours
}

pub fn Profile.of(traits: Traits, hours: Hours) -> Profile {
  claim result.describes(traits, hours)

  Profile { phone: traits.phone, language: traits.language, network: traits.network, hours }
}

pub fn Profile.traits(self) -> Traits {
  Traits { phone: @phone, language: @language, network: @network }
}

// Returns the new volunteer's id. Ids sort in the order of enrolment.
pub fn enroll(edit state: State, edit tx: Tx, take volunteer: Volunteer) -> Text {
  claim if succeeds {
    state.volunteers.row(result) == old volunteer
      and lists_all(state.catalog(), (old volunteer).traits)
  }

  check_listed(state, volunteer.traits)
  id = tx.new_id()
  if state.volunteers.has_conflict(id, volunteer) {
    fail error.conflict("That contact is already enrolled.", code: "already_enrolled")
  }

  if state.volunteers.size() >= max_volunteers {
    fail error.conflict("There is no room for more volunteers.", code: "too_many_volunteers")
  }

  state.volunteers.insert(id, volunteer)
  id
}

// The volunteer's old token stops working. Returns their id.
pub fn replace_token(edit state: State, contact: Contact, token_hash: Str) -> Text {
  (id, _) = error.found(state.volunteers.find(it => it.contact, contact.lower_ascii()))
  _ = state.volunteers.update(id, volunteer => { volunteer.token_hash = token_hash })
  id
}

pub fn describe(edit state: State, tx: Tx, traits: Traits, hours: Hours) {
  spec was = (old state).volunteers.row(tx.user_id)
  spec seat = (old state).seats.row(tx.user_id)
  spec rest_end = tx.now + 1h * (old state).policy.invitation_hours
  claim succeeds
    == (was is not none
      and (was?.traits == traits or (lists_all(state.catalog(), traits) and seat?.key is none)))
  claim if succeeds and was is some(earlier) {
    rests_until = if earlier.traits != traits and seat is not none {
      some(rest_end)
    } else {
      earlier.rests_until
    }

    state.volunteers.row(tx.user_id) == Volunteer { ..earlier, traits, hours, rests_until }
      and state.seats.row(tx.user_id) == if earlier.traits == traits { seat } else { none }
  }

  var volunteer = error.found(state.volunteers.get(tx.user_id))
  if traits != volunteer.traits {
    check_listed(state, traits)
    if state.seats.get(tx.user_id)?.key is not none {
      fail error.conflict("Give back your key to change anything but your hours.", code: "has_key")
    }

    // An invitation was for the old traits.
    if state.seats.has(tx.user_id) {
      state.seats.remove(tx.user_id)
      volunteer.rests_until = tx.now + state.policy.invitation_time()
    }
  }

  state.volunteers.put(tx.user_id, Volunteer { ..volunteer, traits, hours })
}

pub fn leave(edit state: State, tx: Tx) {
  state.seats.remove(tx.user_id)
  state.volunteers.remove(tx.user_id)
}

fn check_listed(state: State, traits: Traits) {
  if not state.catalog().listed().has_all(traits) {
    fail error.bad_request(
      "The phone, language and network have to be in the catalog.",
      code: "unknown_trait",
    )
  }
}
