// The routes that the studio calls.
import codec
import json { Json }
import server/auth
import server/http { Request, Response, Staff }
import server/verbs { Verbs }
import ./builds { NewBuild }
import ./coverage { BuildNumber }
import ./overview { CoverageReport, Testers }
import ./storage
import ./rounds
import ./seats
import ./state { Contact, Policy, State, Volunteer, database }
import ./traits { Catalog }
import ./volunteers { Profile }

pub fn add_routes(edit router: http.Router<Text>) {
  claim before http.Router.adds(_, route, _) { route.entry is :staff }

  router.write("POST /volunteers", enroll)
  router.write("POST /tokens", replace_token)
  router.read("GET /policy", show_policy)

  router.write("PATCH /policy", change_policy)

  // These go through every volunteer, or every build and play.
  router.with(http.Options { cpu: 5s }, group => {
    group.write("POST /rounds", run_round)
    group.read("GET /testers", list_testers)
    group.read("GET /coverage", show_coverage)
    group.write("DELETE /builds/:number", recall_build)
  })

  // These bodies may name every phone.
  router.with(http.Options { max_body: 1 << 20 }, group => {
    // allow(mass-assignment): the studio sets the whole catalog.
    group.write("PUT /catalog", set_catalog)
    group.write("POST /builds", publish_build)
  })
}

fn set_catalog(studio: Staff<Text>, request: Request, catalog: Catalog) -> Response {
  claim before State.set_catalog(_, saved) { saved == catalog }

  database.write(request, studio, (state, _) => {
    state.set_catalog(catalog)
    http.empty(204)
  })
}

data Enrolment is Json { contact: Contact, profile: Profile }
data Enrolled is Json { id: Text }

fn enroll(studio: Staff<Text>, request: Request, sent: Enrolment) -> Response {
  claim before volunteers.enroll(_, _, saved) {
    saved.contact == sent.contact and sent.profile.describes(saved.traits, saved.hours)
  }

  token = auth.new_token()
  volunteer = Volunteer {
    contact: sent.contact,
    token_hash: codec.hex(token.hash),
    traits: sent.profile.traits(),
    hours: sent.profile.hours,
  }

  database
    .write(request, studio, (state, tx) => {
      http.json_of(201, Enrolled { id: volunteers.enroll(edit state, edit tx, volunteer) })
    })
    .with_token("token", token)
}

data LostToken is Json { contact: Contact }

fn replace_token(studio: Staff<Text>, request: Request, lost: LostToken) -> Response {
  token = auth.new_token()
  token_hash = codec.hex(token.hash)
  database
    .write(request, studio, (state, _) => {
      id = volunteers.replace_token(edit state, lost.contact, token_hash)
      http.json_of(201, Enrolled { id })
    })
    .with_token("token", token)
}

fn publish_build(studio: Staff<Text>, request: Request, sent: NewBuild) -> Response {
  claim before builds.publish(_, build, _) { build == sent }

  database.write(request, studio, (state, tx) => {
    builds.publish(edit state, sent, tx.now)
    http.empty(204)
  })
}

// The number is read here, so that one that no build could have gets `unknown_build` too.
fn recall_build(studio: Staff<Text>, request: Request, number: Str) -> Response {
  claim before builds.recall(_, recalled) { number.to_int() == recalled }

  sent = number.to_int() else fail builds.unknown_build()
  build = BuildNumber.of(sent) else fail builds.unknown_build()
  database.write(request, studio, (state, _) => {
    builds.recall(edit state, build)
    http.empty(204)
  })
}

fn show_policy(_: Staff<Text>) -> Policy { database.state().policy }

// allow(mass-assignment): the studio may set all of the policy.
fn change_policy(studio: Staff<Text>, request: Request, patch: http.Patch<Policy>) -> Response {
  database.write(request, studio, (state, _) => {
    seats.set_policy(edit state, patch.applied_to(state.policy))
    http.json_of(200, state.policy)
  })
}

fn list_testers(_: Staff<Text>, request: Request) -> Testers {
  database.read(request, overview.testers)
}

fn show_coverage(_: Staff<Text>, request: Request) -> CoverageReport {
  database.read(request, overview.coverage_report)
}

fn run_round(studio: Staff<Text>, request: Request) -> Response {
  claim before rounds.run(_, _) { storage.check_space returned _ }

  storage.check_space()
  database.write(request, studio, (state, tx) => http.json_of(200, rounds.run(edit state, tx.now)))
}
