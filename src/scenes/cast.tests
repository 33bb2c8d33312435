// The people in the scenes, and the points in their story from which scenes begin. A scene that
// needs someone else enrolls them itself.
import server/scenarios { TestClient }
import ./helpers {
  accept, catalog_json, enroll, invited_by_round, leave, next_round, publish, report, set_catalog,
  set_policy, tested_count,
}

pub data Cast { asha: TestClient, bala: TestClient, chitra: TestClient, dev: TestClient }

// The three who get the first seats.
pub fn Cast.first_three(self) -> List<TestClient> { [@asha, @bala, @chitra] }

// Each has one of the catalog's four phones. There are three seats, and a tester needs one
// opponent.
pub fn enroll_cast() -> Cast {
  set_policy(`{"key_limit":3,"opponents":1}`)
  Cast {
    asha: enroll("asha", "a hi jio"),
    bala: enroll("bala", "b hi jio"),
    chitra: enroll("chitra", "c hi jio"),
    dev: enroll("dev", "d hi jio"),
  }
}

// Build 1 is published, and all but Dev are invited.
pub fn invite_three() -> Cast {
  cast = enroll_cast()
  publish(1)
  expect invited_by_round() == "asha bala chitra"
  cast
}

// Returns the keys of all but Dev. Those who are only invited accept now.
pub fn Cast.keys(self) -> List<Text> { @first_three().map(accept) }

// All but Dev have keys, and have played build 1.
pub fn play_first_build() -> Cast {
  cast = invite_three()
  for tester in cast.first_three() {
    _ = accept(tester)
    expect report(tester, 1) == 204
  }

  expect tested_count() == 7
  cast
}

// Asha has a key but hasn't reported, and Bala and Chitra have played build 1. Dev has left, and
// seven seats are free. Gita, who is returned too, and then Hari wait with Asha's traits.
pub fn wait_behind_asha() -> (Cast, TestClient) {
  cast = invite_three()
  leave(cast.dev)
  (gita, _) = (enroll("gita", "a hi jio"), enroll("hari", "a hi jio"))
  set_policy(`{"key_limit":10}`)
  expect invited_by_round() == "nobody"
  _ = cast.keys()
  expect report(cast.bala, 1) == 204 and report(cast.chitra, 1) == 204
  (cast, gita)
}

// The cast have all four keys, and only Dev couldn't play. The catalog has phones up to h. Also
// returns Esha and Farah, who wait with the untested e and f.
pub fn stall_coverage() -> (Cast, TestClient, TestClient) {
  cast = enroll_cast()
  set_catalog(catalog_json(phones: "a b c d e f g h"))
  set_policy(`{"key_limit":4}`)
  (esha, farah) = (enroll("esha", "e hi jio"), enroll("farah", "f hi jio"))
  _ = enroll("hari", "a hi jio")  // He would add nothing, so he's no part of the shortfall.
  publish(1)
  expect next_round() == "invited asha bala chitra dev, asked nobody, short 2"
  for tester in cast.first_three() + [cast.dev] { _ = accept(tester) }

  report_as_stalled(cast)
  (cast, esha, farah)
}

pub fn report_as_stalled(cast: Cast) {
  for tester in cast.first_three() { expect report(tester, 1) == 204 }

  expect report(cast.dev, 1, "could_not_play") == 204
}

// Coverage has stalled, and Asha and Bala have been asked for their keys.
pub fn ask_asha_and_bala() -> Cast {
  (cast, _, _) = stall_coverage()
  expect next_round() == "invited nobody, asked asha bala, short 2"
  cast
}
