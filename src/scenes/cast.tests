// The people in the scenes, and the points from which scenes begin.
import server/scenarios { TestClient }
import ./helpers {
  accept, enroll, invited_by_round, next_round, publish, report, run_round, seated, set_policy,
  studio, tested_count,
}

// Publishes build 1, and fills both of two seats. Chitra has the same traits as Asha, and waits.
pub fn invite_two() -> (TestClient, TestClient, TestClient) {
  set_policy(`{"key_limit":2,"opponents":1}`)
  people = (
    enroll("asha", "redmi hi jio"),
    enroll("bala", "galaxy ta wifi"),
    enroll("chitra", "redmi hi jio"),
  )
  publish(1)
  run_round()
  expect seated() == "asha bala"
  people
}

// Asha and Bala have keys, and Bala has played build 1. Eight seats are free, and Chitra and Dev,
// who have Asha's traits, wait.
pub fn start_two_testers() -> (TestClient, TestClient, TestClient) {
  (asha, bala, chitra) = invite_two()
  _ = enroll("dev", "redmi hi jio")
  set_policy(`{"key_limit":10}`)
  expect invited_by_round() == "nobody"
  _ = (accept(asha), accept(bala))
  expect report(bala, 1) == 204
  (asha, bala, chitra)
}

pub data Team {
  asha: TestClient,
  gita: TestClient,
  bala: TestClient,
  chitra: TestClient,
  dev: TestClient,
  esha: TestClient,
  farah: TestClient,
}

// Asha, Bala, Chitra and Dev have all four keys, and only Dev couldn't play. Gita has Asha's phone,
// and Esha's and Farah's are untested.
pub fn stall_coverage() -> Team {
  phones = `{"phones":["a","b","c","d","e","f","g","h"],"languages":["hi"],"networks":["jio"]}`
  expect studio().put("/catalog", phones).status() == 204
  set_policy(`{"key_limit":4,"opponents":1}`)
  team = Team {
    asha: enroll("asha", "a hi jio"),
    gita: enroll("gita", "a hi jio"),
    bala: enroll("bala", "b hi jio"),
    chitra: enroll("chitra", "c hi jio"),
    dev: enroll("dev", "d hi jio"),
    esha: enroll("esha", "e hi jio"),
    farah: enroll("farah", "f hi jio"),
  }

  publish(1)
  expect next_round() == "invited asha bala chitra dev, asked nobody, short 2"
  for tester in [team.asha, team.bala, team.chitra, team.dev] { _ = accept(tester) }

  repeat_reports(team)
  team
}

pub fn repeat_reports(team: Team) {
  for tester in [team.asha, team.bala, team.chitra] { expect report(tester, 1) == 204 }

  expect report(team.dev, 1, "could_not_play") == 204
}

pub fn ask_asha_and_bala() -> Team {
  team = stall_coverage()
  expect next_round() == "invited nobody, asked asha bala, short 2"
  team
}

pub data Four { asha: TestClient, bala: TestClient, chitra: TestClient, dev: TestClient }

// Each has one of the catalog's four phones, and there are three seats.
pub fn enroll_four() -> Four {
  phones = `{"phones":["a","b","c","d"],"languages":["hi"],"networks":["jio"]}`
  expect studio().put("/catalog", phones).status() == 204
  set_policy(`{"key_limit":3,"opponents":1}`)
  Four {
    asha: enroll("asha", "a hi jio"),
    bala: enroll("bala", "b hi jio"),
    chitra: enroll("chitra", "c hi jio"),
    dev: enroll("dev", "d hi jio"),
  }
}

// All but Dev have keys, and have played build 1.
pub fn play_first_build() -> Four {
  four = enroll_four()
  publish(1)
  expect invited_by_round() == "asha bala chitra"
  for tester in [four.asha, four.bala, four.chitra] {
    _ = accept(tester)
    expect report(tester, 1) == 204
  }

  expect tested_count() == 7
  four
}
