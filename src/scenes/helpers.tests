// The requests that scenes make, and the ways in which they read the answers. A helper whose name
// begins with `try_to` returns the reply, and most of the others expect their request to succeed.
import json
import server/scenarios {
  Reply, TestClient, anonymous, as_user, day, kill, move_clock, start, wait,
}
import ../overview { CoverageReport, Gap, Tester, Testers }
import ../rounds { Round }

// The server and its machine

// Kills the server, and starts it again.
pub fn restart(after: Duration = 0s) {
  kill()
  if after != 0s { move_clock(after) }
  start([])
}

pub const ample_space = 1_000_000_000

pub fn set_free_bytes(count: Int) {
  scenarios.main_host().edit_disk(disk => { disk.free_bytes = count })
}

pub fn refusal(reply: Reply) -> Text { "{reply.status()} {reply.text_at("error")}" }

// What the studio does

pub const studio_token = "the-token-of-the-studio"

pub fn studio() -> TestClient {
  as_user("studio").with_header("authorization", "Bearer {studio_token}")
}

// Each kind's names have spaces between them. The defaults are the catalog that scenes begin with.
pub fn catalog_json(phones: Str = "a b c d", languages: Str = "hi", networks: Str = "jio") -> Text {
  json.object()
    .put("phones", phones.words().list())
    .put("languages", languages.words().list())
    .put("networks", networks.words().list())
    .finish()
}

pub fn set_catalog(catalog: Str) { expect studio().put("/catalog", catalog).status() == 204 }

// For a scene that needs a second language and network.
pub fn add_ta_and_wifi() {
  set_catalog(catalog_json(languages: "hi ta", networks: "jio wifi"))
}

pub fn set_policy(changes: Str) { expect studio().patch("/policy", changes).status() == 200 }

// `traits` is a phone, a language and a network, with spaces between them.
pub fn profile(traits: Str, hours: List<Int> = [20]) -> Text {
  [phone, language, network] = traits.words().list() else panic("three traits are needed")
  json.object()
    .put("phone", phone)
    .put("language", language)
    .put("network", network)
    .put("hours", hours)
    .finish()
}

pub fn try_to_enroll(contact: Str, description: Str) -> Reply {
  studio().post("/volunteers", "\{\"contact\":{json.quote(contact)},\"profile\":{description}}")
}

pub fn enroll(name: Str, traits: Str, hours: List<Int> = [20]) -> TestClient {
  as_user(name).with_login(try_to_enroll(name, profile(traits, hours)))
}

// `changes` is JSON. Without it, the build changes everything.
pub fn try_to_publish(number: Int, changes: Str = "") -> Reply {
  field = if changes == "" { "" } else { ",\"changes\":{changes}" }
  studio().post("/builds", "\{\"number\":{number}{field}}")
}

pub fn publish(number: Int, changes: Str = "") {
  expect try_to_publish(number, changes).status() == 204
}

pub fn publish_for_phone(number: Int, phone: Str) {
  publish(number, "\{\"phones\":[{json.quote(phone)}]}")
}

pub fn recall(number: Int) { expect studio().delete("/builds/{number}").status() == 204 }

pub fn try_to_run_round() -> Reply { studio().post("/rounds", "") }

pub fn run_round() { expect try_to_run_round().status() == 200 }

// Runs a round, and returns whom it invited.
pub fn invited_by_round() -> Text {
  contacts(json.decode<Round>(try_to_run_round().body).invited)
}

// Runs a round, and says whom it invited and asked, and what it found the shortfall to be.
pub fn next_round() -> Text {
  round = json.decode<Round>(try_to_run_round().body)
  "invited {contacts(round.invited)}, asked {contacts(round.asked)}, short {round.shortfall}"
}

pub fn describe(volunteer: TestClient, traits: Str, hours: List<Int> = [20]) {
  expect volunteer.put("/me/profile", profile(traits, hours)).status() == 204
}

// Returns the key. Someone who already has one gets it again.
pub fn accept(volunteer: TestClient) -> Text { volunteer.post("/me/key", "").text_at("key") }

// Declines an invitation, or gives back a key.
pub fn give_up(volunteer: TestClient) { expect volunteer.delete("/me/key").status() == 204 }

pub fn leave(volunteer: TestClient) { expect volunteer.delete("/me").status() == 204 }

pub fn hand_back(tester: TestClient) { expect tester.post("/me/handback", "").status() == 204 }

pub fn refuse(tester: TestClient) { expect tester.delete("/me/handback").status() == 204 }

pub fn try_to_report(tester: TestClient, build: Int, outcome: Str = "played") -> Reply {
  tester.post("/me/reports", json.object().put("build", build).put("outcome", outcome).finish())
}

// Returns the reply's status.
pub fn report(tester: TestClient, build: Int, outcome: Str = "played") -> Int {
  try_to_report(tester, build, outcome).status()
}

// Each tester plays build 1 at the start of each day.
pub fn report_daily(testers: [TestClient], days: Int) {
  for _ in 0..days {
    for tester in testers { expect report(tester, 1) == 204 }

    wait(day, jumps: 24)
  }
}

// Who has a seat

pub fn status(volunteer: TestClient) -> Text { volunteer.get("/me").text_at("status") }

pub fn is_live(key: Str) -> Bool {
  anonymous().post("/keys/check", json.object().put("key", key).finish()).json_at("is_live")
    == "true"
}

// Everyone who has a key or an invitation, in the order of enrolment.
pub fn listed_testers() -> List<Tester> {
  json.decode<Testers>(studio().get("/testers").body).testers
}

// Every list of people is written this way, as in "asha bala", or else as "nobody".
fn contacts(ids: [Text]) -> Text {
  if ids.is_empty() { return "nobody" }
  listed = listed_testers()
  ids.map(id => listed.first_where(it => it.id == id)?.contact else id).join(" ")
}

fn testers_where(matches: fn(Tester) -> Bool) -> Text {
  contacts(listed_testers().filter(matches).map(it => it.id))
}

pub fn seated() -> Text { testers_where(_ => true) }

pub fn finished() -> Text { testers_where(it => it.is_finished) }

pub fn open_requests() -> Text { testers_where(it => it.hand_back_by is not none) }

pub fn deadlines() -> List<(Text, Moment)> { listed_testers().map(it => (it.contact, it.until)) }

// What is covered

pub fn pair_count() -> Int { studio().get("/coverage").int_at("pairs") }

pub fn tested_count() -> Int { studio().get("/coverage").int_at("tested") }

pub fn uncovered() -> List<Gap> {
  json.decode<CoverageReport>(studio().get("/coverage").body).uncovered
}

fn pair_name(gap: Gap) -> Text {
  [gap.phone, gap.language, gap.network].filter_map(name => name).join("+")
}

pub fn stale_pairs() -> Text {
  uncovered().filter(gap => gap.is_stale).map(pair_name).join(" ")
}

// Each uncovered pair that has failing testers, with how many of its testers those are.
pub fn failing_pairs() -> Text {
  uncovered()
    .filter(gap => gap.failing != 0)
    .map(gap => "{pair_name(gap)} {gap.failing}/{gap.testers}")
    .join(", ")
}
