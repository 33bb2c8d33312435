// The routes that a volunteer calls. None takes an id, so each reaches only the caller's own rows.
part privacy

import codec
import error
import json { Json }
import server/http { Request, Response, SignedIn }
import server/saved_state { Tx }
import server/verbs { Verbs }
import ./coverage { BuildNumber }
import ./handbacks
import ./seats
import ./state { Outcome, State, Status, database }
import ./volunteers { Profile }

pub fn add_routes(edit router: http.Router<Text>) {
  // privacy.stet covers what these two send, so a new write needs a case in `Action`.
  claim never uses saved_state.Store except [show_me, save]

  router.read("GET /me", show_me)
  router.write("PUT /me/profile", set_profile)
  router.write("POST /me/key", accept_invitation)
  router.write("DELETE /me/key", give_up_seat)
  router.write("POST /me/handback", hand_back)
  router.write("DELETE /me/handback", refuse_to_hand_back)
  router.write("POST /me/reports", add_report)
  router.write("DELETE /me", leave)
}

data Me is Json {
  id: Text,
  contact: Text,
  profile: Profile,
  status: Status,
  until: Moment?,
  key: Text?,
  hand_back_by: Moment?,
  newest_build: Int?,
}

fn me(state: State, id: Str, now: Moment) -> Me {
  volunteer = error.found(state.volunteers.get(id))
  seat = state.seats.get(id)
  rest_end = if volunteer.is_resting(now) { volunteer.rests_until } else { none }
  Me {
    id,
    contact: volunteer.contact,
    profile: Profile.of(volunteer.traits, volunteer.hours),
    status: seat?.status() else (if rest_end is none { :waiting } else { :resting }),
    until: seat?.until else rest_end,
    key: seat?.key,
    hand_back_by: seat?.hand_back_by,
    newest_build: state.newest_build(),
  }
}

fn show_me(caller: SignedIn<Text>) -> Me {
  claim before me(_, id, _) { id == caller.id }
  claim if succeeds { last me returned shown and shown == result }

  me(database.state(), caller.id, Clock.now())
}

fn set_profile(caller: SignedIn<Text>, request: Request, profile: Profile) -> Response {
  claim before volunteers.describe(_, _, traits, hours) { profile.describes(traits, hours) }

  save(caller, request, :describe(profile))
}

fn accept_invitation(caller: SignedIn<Text>, request: Request) -> Response {
  save(caller, request, :accept(key: codec.hex(Random.bytes(16))))
}

fn give_up_seat(caller: SignedIn<Text>, request: Request) -> Response {
  save(caller, request, :give_up)
}

fn hand_back(caller: SignedIn<Text>, request: Request) -> Response {
  save(caller, request, :hand_back)
}

fn refuse_to_hand_back(caller: SignedIn<Text>, request: Request) -> Response {
  save(caller, request, :refuse)
}

data NewReport is Json { build: BuildNumber, outcome: Outcome }

fn add_report(caller: SignedIn<Text>, request: Request, sent: NewReport) -> Response {
  claim before seats.report(_, _, build, outcome) {
    build == sent.build and outcome == sent.outcome
  }

  save(caller, request, :report(sent))
}

fn leave(caller: SignedIn<Text>, request: Request) -> Response { save(caller, request, :leave) }

// Every change that a volunteer can ask for.
type Action =
  | describe(Profile)
  | accept(key: Text)
  | give_up
  | hand_back
  | refuse
  | report(NewReport)
  | leave

fn save(caller: SignedIn<Text>, request: Request, action: Action) -> Response {
  database.write(request, caller, (state, tx) => act(edit state, tx, action))
}

fn act(edit state: State, tx: Tx, action: Action) -> Response {
  claim every other: Text {
    if other != tx.user_id { look_alike(state, old state, other) }
  }

  match action {
    :describe(profile) => volunteers.describe(edit state, tx, profile.traits(), profile.hours)
    :accept(key) => {
      seats.accept(edit state, tx, key)
      return http.json_of(200, me(state, tx.user_id, tx.now))
    }
    :give_up => seats.give_up(edit state, tx)
    :hand_back => handbacks.hand_back(edit state, tx)
    :refuse => handbacks.refuse(edit state, tx)
    :report(sent) => seats.report(edit state, tx, sent.build, sent.outcome)
    :leave => {
      _ = error.found(state.volunteers.get(tx.user_id))
      volunteers.leave(edit state, tx)
    }
  }

  http.empty(204)
}
