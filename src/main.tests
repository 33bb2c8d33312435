// These tests run the real server on a simulated network, disk and clock.
import json
import random
import runtime
import tasks
import server/access_test { Customer }
import server/request_search
import server/scenarios {
  Reply, TestClient, anonymous, as_user, day, kill, move_clock, start, wait,
}
import server/two_worlds
import ./scenes/helpers {
  accept, ample_space, deadlines, describe, enroll, failing_pairs, finished, give_up, hand_back,
  invited_by_round, is_live, leave, listed_testers, next_round, open_requests, profile, publish,
  publish_for_phone, recall, refusal, refuse, report, report_daily, restart, run_round, seated,
  set_free_bytes, set_policy, stale_pairs, status, studio, studio_token, tested_count,
  try_to_enroll, try_to_publish, try_to_report, try_to_run_round, uncovered,
}

const catalog = `{"phones":["redmi","galaxy"],"languages":["hi","ta"],"networks":["jio","wifi"]}`

// Starts a server that has the catalog.
fn with_server(scene: fn()) {
  scenarios.run(main, settings: ["STUDIO_TOKENS=studio:{studio_token}"], () => {
    expect studio().put("/catalog", catalog).status() == 204
    scene()
  })
}

// Publishes build 1, and fills both of two seats. Chitra has the same traits as Asha, and waits.
fn invite_two() -> (TestClient, TestClient, TestClient) {
  set_policy(`{"key_limit":2,"opponents":1}`)
  people = (
    enroll("asha", "redmi hi jio"),
    enroll("bala", "galaxy ta wifi"),
    enroll("chitra", "redmi hi jio"),
  )
  publish(1)
  run_round()
  expect seated() == "asha bala"
  people
}

test "the studio sets the catalog, and anyone can read it" with scenarios {
  with_server(() => {
    expect anonymous().put("/catalog", catalog).status() == 401
    for bad_name in ["redmi", "", " nokia"] {
      expect studio().put("/catalog", catalog.replace("galaxy", bad_name)).status() == 400
    }

    restart()
    expect anonymous().get("/catalog").body == catalog
  })
}

test "a volunteer describes themselves, and can leave" with scenarios {
  with_server(() => {
    (asha, bala) = (enroll("asha", "redmi hi jio"), enroll("bala", "redmi hi jio"))
    expect asha.put("/me/profile", profile("galaxy ta wifi", [23, 0])).status() == 204
    expect asha.get("/me").json_at("profile") == profile("galaxy ta wifi", [23, 0])
    expect bala.get("/me").json_at("profile") == profile("redmi hi jio")
    expect asha.put("/catalog", catalog).status() == 403
    expect studio().get("/me").status() == 404

    leave(asha)
    expect asha.get("/me").status() == 401
  })
}

test "a profile needs listed traits and real hours" with scenarios {
  with_server(() => {
    asha = enroll("asha", "redmi hi jio")
    for bad in [
      profile("nokia hi jio"),
      profile("redmi bn jio"),
      profile("redmi hi airtel"),
      profile("redmi jio hi"),
      profile("galaxy hi jio", []),
      profile("galaxy hi jio", [24]),
      profile("galaxy hi jio", [9, 9]),
    ] {
      expect try_to_enroll("bala", bad).status() == 400
      expect asha.put("/me/profile", bad).status() == 400
    }
  })
}

test "a contact is enrolled once, and a lost token is replaced" with scenarios {
  with_server(() => {
    asha = enroll("asha", "redmi hi jio")
    expect try_to_enroll("Asha", profile("galaxy ta wifi")).status() == 409
    expect studio().post("/tokens", `{"contact":"bala"}`).status() == 404

    asha_again = as_user("asha").with_login(studio().post("/tokens", `{"contact":"ASHA"}`))
    expect asha.get("/me").status() == 401
    expect asha_again.get("/me").text_at("contact") == "asha"
  })
}

test "a build needs a higher number than the last, and can only change listed traits"
    with scenarios {
  with_server(() => {
    asha = enroll("asha", "redmi hi jio")
    expect asha.post("/builds", `{"number":7}`).status() == 403
    expect try_to_publish(7).status() == 204
    expect try_to_publish(7).status() == 409
    expect try_to_publish(6).status() == 409
    expect try_to_publish(10, `{"phones":["hi"]}`).status() == 400
    expect try_to_publish(10, `{"languages":["hi"]}`).status() == 204
    expect asha.get("/me").int_at("newest_build") == 10
  })
}

test "invitations begin with the first build, and go to those who cover the most" with scenarios {
  with_server(() => {
    set_policy(`{"key_limit":2,"opponents":1}`)
    _ = enroll("asha", "redmi hi jio")
    _ = enroll("bala", "redmi hi wifi")
    _ = enroll("chitra", "galaxy ta wifi")
    _ = enroll("dev", "redmi hi jio")
    wait(6m)
    expect seated() == "nobody"

    publish(1)
    wait(6m)
    expect seated() == "asha chitra"

    // Dev would add nothing, so the fourth seat stays free.
    set_policy(`{"key_limit":4}`)
    run_round()
    expect seated() == "asha bala chitra"
  })
}

test "nobody is invited without opponents, and a lost opponent is replaced" with scenarios {
  with_server(() => {
    publish(1)
    asha = enroll("asha", "redmi hi jio", [2, 3])
    _ = enroll("bala", "redmi hi jio", [3])
    _ = enroll("chitra", "galaxy ta wifi", [4])
    run_round()
    expect seated() == "nobody"

    _ = enroll("dev", "redmi hi jio", [3, 4])
    run_round()
    expect seated() == "asha bala dev"

    leave(asha)
    expect studio().get("/testers").json_at("testers.0.has_opponents") == "false"
    _ = enroll("esha", "redmi hi jio", [3])
    run_round()
    expect seated() == "bala dev esha"
    expect studio().get("/testers").json_at("testers.0.has_opponents") == "true"
  })
}

test "the limit can't go below what is out, and a pause stops invitations" with scenarios {
  with_server(() => {
    set_policy(`{"opponents":1,"is_paused":true}`)
    publish(1)
    for name in ["asha", "bala"] { _ = enroll(name, "redmi hi jio") }
    run_round()
    expect seated() == "nobody"

    set_policy(`{"is_paused":false}`)
    run_round()
    expect studio().patch("/policy", `{"key_limit":1}`).status() == 409
    expect studio().get("/policy").int_at("key_limit") == 500
    set_policy(`{"key_limit":2}`)
    expect seated() == "asha bala"
  })
}

test "nobody is invited for a phone, language or network that has left the catalog" with scenarios {
  with_server(() => {
    for name in ["asha", "bala", "chitra"] { _ = enroll(name, "redmi hi jio") }
    expect studio().put("/catalog", catalog.replace(each("redmi", "hi", "jio"), "new")).status()
      == 204
    publish(1)
    run_round()
    expect seated() == "nobody"

    expect studio().put("/catalog", catalog).status() == 204
    run_round()
    expect seated() == "asha bala chitra"
  })
}

test "an invitation becomes one key, which works until it's given back" with scenarios {
  with_server(() => {
    (asha, _, chitra) = invite_two()
    expect status(asha) == "invited" and status(chitra) == "waiting"
    expect chitra.post("/me/key", "").status() == 409

    key = accept(asha)
    expect accept(asha) == key and status(asha) == "testing"
    expect is_live(key) and not is_live("") and not is_live("0".repeat(60_000))
    expect not is_live(key[1..]) and not is_live(key[..31]) and not is_live("{key}0")
    testers = studio().get("/testers")
    expect testers.int_at("live_keys") == 1 and testers.int_at("open_invitations") == 1
    expect not testers.contains(key)

    give_up(asha)
    expect not is_live(key)
    expect asha.delete("/me/key").status() == 409
  })
}

test "an old key stays dead when its holder gets another, and leaving ends that one"
    with scenarios {
  with_server(() => {
    (asha, bala, chitra) = invite_two()
    (first_key, other_key) = (accept(asha), accept(bala))
    expect asha.delete("/me/key").status() == 204 and chitra.delete("/me").status() == 204
    wait(day * 6)
    expect report(bala, 1) == 204
    wait(day * 6)
    expect report(bala, 1) == 204
    wait(day * 2 + 6m)
    second_key = accept(asha)
    expect is_live(second_key) and not is_live(first_key)

    leave(asha)
    expect not is_live(second_key) and is_live(other_key)
  })
}

test "someone who declines is replaced, and rests for two weeks" with scenarios {
  with_server(() => {
    (asha, _, _) = invite_two()
    give_up(asha)
    expect status(asha) == "resting" and asha.get("/me").is_time_near("until", day * 14)
    run_round()
    expect seated() == "bala chitra"

    move_clock(day * 14)
    expect status(asha) == "waiting"
  })
}

test "new traits end an invitation, and are refused with a key" with scenarios {
  with_server(() => {
    (asha, bala, _) = invite_two()
    _ = accept(asha)
    expect asha.put("/me/profile", profile("galaxy hi jio")).status() == 409
    expect asha.put("/me/profile", profile("redmi hi jio", [20, 21])).status() == 204
    expect bala.put("/me/profile", profile("galaxy ta wifi", [21])).status() == 204
    expect seated() == "asha bala"
    expect bala.put("/me/profile", profile("galaxy hi wifi")).status() == 204
    expect seated() == "asha"
  })
}

test "a pair is tested only once someone with a key has played" with scenarios {
  with_server(() => {
    (asha, _, chitra) = invite_two()
    expect report(asha, 1) == 409 and report(chitra, 1) == 409
    _ = accept(asha)
    expect report(asha, 2) == 400
    expect report(asha, 1, "could_not_play") == 204
    expect studio().get("/testers").text_at("testers.0.last_report.outcome") == "could_not_play"
    expect tested_count() == 0

    expect report(asha, 1) == 204
    expect tested_count() == 3
    leave(asha)
    expect tested_count() == 3
  })
}

test "every uncovered pair is reported, even one that nobody has" with scenarios {
  with_server(() => {
    (asha, _, _) = invite_two()
    _ = accept(asha)
    expect report(asha, 1) == 204
    publish_for_phone(2, "redmi")

    gaps = [
      `{"phone":"redmi","language":"hi","is_stale":true,"volunteers":2,"testers":1,"failing":0}`,
      `{"phone":"redmi","language":"ta","is_stale":false,"volunteers":0,"testers":0,"failing":0}`,
      `{"phone":"galaxy","language":"hi","is_stale":false,"volunteers":0,"testers":0,"failing":0}`,
      `{"phone":"galaxy","language":"ta","is_stale":false,"volunteers":1,"testers":1,"failing":0}`,
      `{"phone":"redmi","network":"jio","is_stale":true,"volunteers":2,"testers":1,"failing":0}`,
      `{"phone":"redmi","network":"wifi","is_stale":false,"volunteers":0,"testers":0,"failing":0}`,
      `{"phone":"galaxy","network":"jio","is_stale":false,"volunteers":0,"testers":0,"failing":0}`,
      `{"phone":"galaxy","network":"wifi","is_stale":false,"volunteers":1,"testers":1,"failing":0}`,
      `{"language":"hi","network":"wifi","is_stale":false,"volunteers":0,"testers":0,"failing":0}`,
      `{"language":"ta","network":"jio","is_stale":false,"volunteers":0,"testers":0,"failing":0}`,
      `{"language":"ta","network":"wifi","is_stale":false,"volunteers":1,"testers":1,"failing":0}`,
    ]
    expect studio().get("/coverage").body
      == "\{\"pairs\":12,\"tested\":1,\"uncovered\":[{gaps.join(",")}]}"
  })
}

test "a build makes stale the pairs of each kind of trait that it names" with scenarios {
  with_server(() => {
    (asha, bala, _) = invite_two()
    _ = (accept(asha), accept(bala))
    expect report(asha, 1) == 204 and report(bala, 1) == 204
    (changes, stale) = each(
      (`{"phones":["redmi"]}`, "redmi+hi redmi+jio"),
      (`{"languages":["hi"]}`, "redmi+hi hi+jio"),
      (`{"networks":["jio"]}`, "redmi+jio hi+jio"),
      (`{"languages":["ta"],"networks":["jio"]}`, "galaxy+ta redmi+jio hi+jio ta+wifi"),
      ("\{}", ""),
      ("null", "redmi+hi galaxy+ta redmi+jio galaxy+wifi hi+jio ta+wifi"),
    )

    publish(2, changes)
    expect stale_pairs() == stale
  })
}

test "a late report of an old build neither covers a pair nor uncovers it" with scenarios {
  with_server(() => {
    (asha, _, _) = invite_two()
    _ = accept(asha)
    publish(2)
    expect report(asha, 1) == 204 and tested_count() == 0
    expect report(asha, 2) == 204 and tested_count() == 3
    expect report(asha, 1) == 204 and tested_count() == 3
  })
}

test "nobody is invited for a tested pair until a build makes it stale" with scenarios {
  with_server(() => {
    (asha, bala, _) = invite_two()
    _ = (accept(asha), accept(bala))
    expect report(asha, 1) == 204 and asha.delete("/me").status() == 204
    expect report(bala, 1) == 204 and bala.delete("/me").status() == 204
    _ = enroll("dev", "galaxy ta wifi")
    publish(2, `{}`)
    run_round()
    expect seated() == "nobody"

    publish(3, `{"networks":["jio"]}`)
    run_round()
    expect seated() == "chitra dev"
  })
}

test "a tester who doesn't update keeps their key, and another is invited for their pairs"
    with scenarios {
  with_server(() => {
    (asha, bala, _) = invite_two()
    _ = (accept(asha), accept(bala))
    set_policy(`{"key_limit":3}`)
    publish(2)
    wait(71h)
    expect report(asha, 1) == 204
    run_round()
    expect seated() == "asha bala"

    wait(1h)
    expect report(asha, 1) == 204
    run_round()
    expect seated() == "asha bala chitra"
  })
}

test "with a build every day, a tester who never updates still falls behind" with scenarios {
  with_server(() => {
    (asha, bala, _) = invite_two()
    _ = (accept(asha), accept(bala))
    set_policy(`{"key_limit":3}`)
    for number in 2..=4 {
      expect seated() == "asha bala"
      publish(number)
      wait(day)
      expect report(asha, 1) == 204
      run_round()
    }

    expect seated() == "asha bala chitra"
  })
}

// Asha and Bala have keys, and Bala has played build 1. Eight seats are free, and Chitra and Dev,
// who have Asha's traits, wait.
fn start_two_testers() -> (TestClient, TestClient, TestClient) {
  (asha, bala, chitra) = invite_two()
  _ = enroll("dev", "redmi hi jio")
  set_policy(`{"key_limit":10}`)
  expect invited_by_round() == "nobody"
  _ = (accept(asha), accept(bala))
  expect report(bala, 1) == 204
  (asha, bala, chitra)
}

// Publishes this build. An hour later, the tester reports playing the one before it.
fn play_one_behind(tester: TestClient, newest: Int) {
  publish(newest)
  wait(1h)
  expect seated() == "asha bala"
  expect report(tester, newest - 1) == 204
}

test "another is invited for the pairs of a tester who is always one build behind" with scenarios {
  with_server(() => {
    (asha, _, _) = start_two_testers()
    key = accept(asha)
    restarts = each(false, true)
    for newest in 2..=4 {
      play_one_behind(asha, newest)
      wait(1h)
      if restarts and newest == 4 { restart() }

      wait(22h)
    }

    play_one_behind(asha, 5)
    expect invited_by_round() == "chitra" and is_live(key)
  })
}

test "a tester who reports the newest build has 72 hours again" with scenarios {
  with_server(() => {
    (asha, _, _) = start_two_testers()
    for newest in 2..=4 {
      play_one_behind(asha, newest)
      if newest == 4 { expect report(asha, 4) == 204 }
      wait(23h)
    }

    play_one_behind(asha, 5)
    run_round()
    expect seated() == "asha bala"
  })
}

// Asha can't play build 1, and nor can Chitra, who is invited for a second opinion. Returns Asha.
fn fail_twice() -> TestClient {
  (asha, _, chitra) = start_two_testers()
  key = accept(asha)
  expect report(asha, 1, "could_not_play") == 204
  expect invited_by_round() == "chitra"
  expect invited_by_round() == "nobody" and is_live(key)
  expect failing_pairs() == "redmi+hi 1/2, redmi+jio 1/2, hi+jio 1/2"

  _ = accept(chitra)
  expect report(chitra, 1, "could_not_play") == 204
  asha
}

test "one tester who can't play gets a second opinion, and two get no third" with scenarios {
  with_server(() => {
    _ = fail_twice()
    expect invited_by_round() == "nobody" and seated() == "asha bala chitra"
    expect failing_pairs() == "redmi+hi 2/2, redmi+jio 2/2, hi+jio 2/2"
  })
}

test "a pair that failed twice on one phone is tried once on another" with scenarios {
  with_server(() => {
    _ = fail_twice()
    _ = (enroll("esha", "galaxy hi wifi"), enroll("farah", "galaxy ta jio"))
    expect invited_by_round() == "esha farah"

    (gita, _) = (enroll("gita", "galaxy hi jio"), enroll("hari", "galaxy hi jio"))
    expect invited_by_round() == "gita"
    _ = accept(gita)
    expect report(gita, 1, "could_not_play") == 204
    expect invited_by_round() == "nobody"
    expect failing_pairs()
      == "redmi+hi 2/2, galaxy+hi 1/2, redmi+jio 2/2, galaxy+jio 1/2, hi+jio 3/3"
  })
}

test "a tester who is behind no longer counts as failing" with scenarios {
  with_server(() => {
    asha = fail_twice()
    publish(2)
    wait(72h)
    expect report(asha, 1, "could_not_play") == 204
    expect invited_by_round() == "dev"
    expect failing_pairs() == "redmi+hi 1/3, redmi+jio 1/3, hi+jio 1/3"
  })
}

test "an invitee's lost opponents are replaced only once they have a key or an uncovered pair"
    with scenarios {
  with_server(() => {
    (asha, bala, chitra) = start_two_testers()
    expect report(asha, 1) == 204 and bala.delete("/me/key").status() == 204
    expect invited_by_round() == "chitra"

    give_up(asha)
    expect invited_by_round() == "nobody"
    expect seated() == "chitra" and status(chitra) == "invited"
    expect studio().get("/testers").json_at("testers.0.has_opponents") == "false"

    if each(true, false) { _ = accept(chitra) } else { publish(2) }
    expect invited_by_round() == "dev"
  })
}

test "an invitee isn't found opponents for stale pairs that have left the catalog" with scenarios {
  with_server(() => {
    (asha, bala, _) = start_two_testers()
    _ = enroll("esha", "galaxy ta wifi")
    expect report(asha, 1) == 204 and bala.delete("/me/key").status() == 204
    expect invited_by_round() == "chitra"

    publish_for_phone(2, "redmi")
    expect studio().put("/catalog", catalog.replace("redmi", "nokia")).status() == 204
    give_up(asha)
    expect invited_by_round() == "nobody"
  })
}

test "an unanswered invitation goes to someone else after 48 hours" with scenarios {
  with_server(() => {
    (asha, bala, _) = invite_two()
    wait(47h)
    _ = accept(bala)
    expect seated() == "asha bala"

    wait(66m)
    expect seated() == "bala chitra" and status(asha) == "resting"
    expect asha.post("/me/key", "").status() == 409
  })
}

test "an invitation is open for as long as the studio says" with scenarios {
  with_server(() => {
    hours = each(2, 100)
    set_policy(json.object().put("invitation_hours", hours).finish())
    (asha, _, _) = invite_two()
    wait(1h * hours - 1m)
    expect status(asha) == "invited"

    wait(7m)
    expect status(asha) == "resting"
  })
}

test "a silent tester's key is reclaimed, and an active one's isn't" with scenarios {
  with_server(() => {
    (asha, bala, _) = invite_two()
    (silent_key, active_key) = (accept(asha), accept(bala))
    wait(day * 6)
    expect report(bala, 1, "could_not_play") == 204
    expect accept(asha) == silent_key  // Accepting again isn't a report.
    wait(23h)
    expect is_live(silent_key)

    wait(66m)
    expect not is_live(silent_key) and is_live(active_key)
    expect report(asha, 1) == 409
    expect seated() == "bala chitra"
  })
}

test "a new key lasts as long as the studio says" with scenarios {
  with_server(() => {
    days = each(1, 9)
    set_policy(json.object().put("silence_days", days).finish())
    (asha, _, _) = invite_two()
    key = accept(asha)
    wait(day * days - 1m)
    expect is_live(key)

    wait(7m)
    expect not is_live(key)
  })
}

test "an active tester isn't dropped for someone more useful, or by a stricter policy"
    with scenarios {
  with_server(() => {
    (asha, bala, _) = invite_two()
    _ = (accept(asha), accept(bala))
    expect report(asha, 1) == 204 and report(bala, 1) == 204
    _ = enroll("dev", "redmi ta jio")
    set_policy(`{"silence_days":1,"opponents":3}`)
    wait(day * 6)
    expect seated() == "asha bala"
  })
}

test "time that the service was down doesn't count as silence" with scenarios {
  with_server(() => {
    (asha, bala, _) = invite_two()
    key = accept(asha)
    restart(after: each(7h, day * 3, day * 10))
    wait(47h)
    expect is_live(key) and status(bala) == "invited"

    wait(day * 5 + 2h)
    expect not is_live(key)
  })
}

test "unused seats are still reclaimed after a clock that was a year wrong is put right"
    with scenarios {
  with_server(() => {
    (asha, bala, _) = invite_two()
    key = accept(asha)
    wrong_by = each(365, -365)
    move_clock(day * wrong_by)
    wait(11m)
    move_clock(day * -wrong_by)
    wait(47h)
    expect is_live(key) and status(bala) == "invited"

    wait(2h)
    expect status(bala) == "resting"
    wait(day * 5)
    expect not is_live(key)
  })
}

test "a tester who accepts or reports while the clock is briefly behind keeps their key"
    with scenarios {
  with_server(() => {
    (asha, bala, _) = invite_two()
    reporters_key = accept(asha)
    wait(6m)
    restart(after: day * -365)
    wait(30s)
    expect report(asha, 1) == 204
    new_key = accept(bala)
    move_clock(day * 365)
    wait(day * 6)
    expect is_live(reporters_key) and is_live(new_key)
  })
}

test "rounds and answers at the same time never go over the limit, or drop a tester"
    with scenarios {
  with_server(() => {
    (asha, bala, _) = invite_two()
    _ = enroll("dev", "galaxy hi wifi")
    replies = simulate(only: [], () => tasks.map_index(5, at => match at {
      0 | 1 => asha.post("/me/key", "")
      2 => bala.delete("/me/key")
      else => try_to_run_round()
    }))

    expect replies.map(reply => reply.status()) == [200, 200, 204, 200, 200]
    key = replies[0].text_at("key")
    expect replies[1].text_at("key") == key and is_live(key)
    run_round()
    expect seated() == "asha dev"
  })
}

test "failures and rounds at the same time get one second opinion each" with scenarios {
  with_server(() => {
    (asha, bala, _) = start_two_testers()
    _ = (enroll("esha", "galaxy ta wifi"), enroll("farah", "galaxy ta wifi"))
    publish(2)
    statuses = simulate(only: [], () => tasks.map_index(4, at => match at {
      0 => report(asha, 2, "could_not_play")
      1 => report(bala, 2, "could_not_play")
      else => try_to_run_round().status()
    }))

    expect statuses == [204, 204, 200, 200]
    run_round()
    expect seated() == "asha bala chitra esha"
  })
}

test "a round and a lower limit at the same time leave no more seats than the limit"
    with scenarios {
  with_server(() => {
    _ = invite_two()
    _ = enroll("dev", "galaxy hi wifi")
    set_policy(`{"key_limit":3}`)
    replies = simulate(only: [], () => tasks.map_index(2, at => {
      if at == 0 { studio().patch("/policy", `{"key_limit":2}`) } else { try_to_run_round() }
    }))

    expect replies[1].status() == 200
    outcome = (replies[0].status(), seated())
    expect outcome == (200, "asha bala") or outcome == (409, "asha bala dev")
  })
}

test "whatever fails, a key that was given and a play that was reported are kept" with scenarios {
  with_server(() => {
    (asha, bala, _) = invite_two()
    _ = accept(bala)
    replies = simulate(() => tasks.map_index(3, at => match at {
      0 => asha.post("/me/key", "")
      1 => try_to_report(bala, 1)
      else => try_to_run_round()
    }))

    if replies[0].end is :status(200) { expect is_live(replies[0].text_at("key")) }
    if replies[1].end is :status(204) { expect tested_count() == 3 }

    // Whoever got no reply tries again.
    expect is_live(accept(asha)) and report(bala, 1) == 204
    expect tested_count() == 3 and seated() == "asha bala"
  })
}

data Team {
  asha: TestClient,
  gita: TestClient,
  bala: TestClient,
  chitra: TestClient,
  dev: TestClient,
  esha: TestClient,
  farah: TestClient,
}

// Asha, Bala, Chitra and Dev have all four keys, and only Dev couldn't play. Gita has Asha's phone,
// and Esha's and Farah's are untested.
fn stall_coverage() -> Team {
  phones = `{"phones":["a","b","c","d","e","f","g","h"],"languages":["hi"],"networks":["jio"]}`
  expect studio().put("/catalog", phones).status() == 204
  set_policy(`{"key_limit":4,"opponents":1}`)
  team = Team {
    asha: enroll("asha", "a hi jio"),
    gita: enroll("gita", "a hi jio"),
    bala: enroll("bala", "b hi jio"),
    chitra: enroll("chitra", "c hi jio"),
    dev: enroll("dev", "d hi jio"),
    esha: enroll("esha", "e hi jio"),
    farah: enroll("farah", "f hi jio"),
  }

  publish(1)
  expect next_round() == "invited asha bala chitra dev, asked nobody, short 2"
  for tester in [team.asha, team.bala, team.chitra, team.dev] { _ = accept(tester) }

  repeat_reports(team)
  team
}

fn repeat_reports(team: Team) {
  for tester in [team.asha, team.bala, team.chitra] { expect report(tester, 1) == 204 }

  expect report(team.dev, 1, "could_not_play") == 204
}

test "the shortfall counts the seats that are wanted, less any that are free" with scenarios {
  with_server(() => {
    Team { esha, farah, .. } = stall_coverage()
    expect next_round() == "invited nobody, asked asha bala, short 2"
    set_policy(`{"is_paused":true}`)
    expect next_round() == "invited nobody, asked nobody, short 0"

    describe(esha, "e", [5])
    describe(farah, "f", [5])
    set_policy(`{"is_paused":false,"key_limit":5}`)
    expect next_round() == "invited nobody, asked asha, short 1"
    set_policy(`{"key_limit":7}`)
    expect next_round() == "invited esha farah, asked nobody, short 0"
  })
}

test "a tester is finished while none of their pairs is listed as uncovered" with scenarios {
  with_server(() => {
    Team { asha, .. } = stall_coverage()
    expect finished() == "asha bala chitra"
    expect not asha.get("/me").contains("finished")

    publish_for_phone(2, "a")
    expect finished() == "bala chitra"
    without_d = anonymous().get("/catalog").body.replace(`"d",`, "")
    expect studio().put("/catalog", without_d).status() == 204
    expect finished() == "bala chitra dev"
  })
}

test "someone who is invited as an opponent isn't finished until they report" with scenarios {
  with_server(() => {
    Team { gita, bala, chitra, dev, esha, farah, .. } = stall_coverage()
    for tester in [bala, chitra, dev] {
      expect tester.delete("/me/key").status() == 204 and status(tester) == "resting"
    }

    describe(esha, "e", [5])
    describe(farah, "f", [6])
    expect next_round() == "invited gita, asked nobody, short 0"
    expect finished() == "asha"
    _ = accept(gita)
    expect finished() == "asha"
    expect report(gita, 1) == 204
    expect finished() == "asha gita"
    expect next_round() == "invited nobody, asked nobody, short 0"
  })
}

fn ask_asha_and_bala() -> Team {
  team = stall_coverage()
  expect next_round() == "invited nobody, asked asha bala, short 2"
  team
}

test "finished testers are asked once, and a restart keeps their deadlines" with scenarios {
  with_server(() => {
    Team { asha, bala, chitra, .. } = ask_asha_and_bala()
    listed = studio().get("/testers")
    for at, tester in [asha, bala] {
      expect tester.get("/me").is_time_near("hand_back_by", 48h) and status(tester) == "testing"
      expect tester.get("/me").text_at("hand_back_by")
        == listed.text_at("testers.{at}.hand_back_by")
    }

    expect not chitra.get("/me").contains("hand_back_by")
    expect not listed.json_at("testers.2").contains("hand_back_by")

    restart()
    expect try_to_run_round().body == `{"withdrawn":[],"invited":[],"asked":[],"shortfall":2}`
    expect studio().get("/testers").body == listed.body
  })
}

test "a request is cancelled by a new build, a pause or a lower limit" with scenarios {
  with_server(() => {
    Team { asha, .. } = ask_asha_and_bala()
    publish_for_phone(2, "a")
    expect next_round() == "invited nobody, asked chitra, short 2"
    expect open_requests() == "bala chitra"
    expect report(asha, 2) == 204
    expect next_round() == "invited nobody, asked nobody, short 2"
    expect open_requests() == "bala chitra"

    set_policy(`{"is_paused":true}`)
    expect next_round() == "invited nobody, asked nobody, short 0"
    expect open_requests() == "nobody"
    set_policy(`{"is_paused":false}`)
    expect next_round() == "invited nobody, asked asha bala, short 2"

    expect studio().get("/policy").int_at("handback_limit") == 100
    set_policy(`{"handback_limit":1}`)
    expect next_round() == "invited nobody, asked nobody, short 2"
    expect open_requests() == "asha"
    for (limit, expected) in [(5_001, 400), (-1, 400), (5_000, 200), (0, 200)] {
      expect studio().patch("/policy", "\{\"handback_limit\":{limit}}").status() == expected
    }
  })
}

test "nobody is asked whom others need as an opponent" with scenarios {
  with_server(() => {
    Team { asha, dev, .. } = stall_coverage()
    describe(asha, "a", [3, 20])
    describe(dev, "d", [3, 20])
    expect next_round() == "invited nobody, asked bala chitra, short 2"

    describe(asha, "a")
    _ = enroll("hari", "g hi jio")
    expect next_round() == "invited nobody, asked nobody, short 3"
    expect open_requests() == "bala chitra"
  })
}

fn expect_not_asked(volunteer: TestClient) {
  before = volunteer.get("/me").body
  for reply in [volunteer.post("/me/handback", ""), volunteer.delete("/me/handback")] {
    expect reply.status() == 409 and reply.text_at("error") == "not_asked"
  }

  expect volunteer.get("/me").body == before
}

test "a tester who is asked hands back by either route, and someone else is invited"
    with scenarios {
  with_server(() => {
    Team { asha, gita, bala, chitra, .. } = ask_asha_and_bala()
    (ashas_key, balas_key, chitras_key) = (accept(asha), accept(bala), accept(chitra))
    expect_not_asked(chitra)
    expect_not_asked(gita)
    expect is_live(chitras_key)

    hand_back(asha)
    expect not is_live(ashas_key) and status(asha) == "waiting" and tested_count() == 7
    expect_not_asked(asha)
    expect next_round() == "invited esha, asked nobody, short 1"

    give_up(bala)
    expect not is_live(balas_key) and status(bala) == "waiting"
    expect next_round() == "invited farah, asked nobody, short 0"
  })
}

test "a key that's handed back can make room for two who need each other" with scenarios {
  with_server(() => {
    Team { asha, esha, farah, .. } = stall_coverage()
    describe(esha, "e", [5])
    describe(farah, "f", [5])
    set_policy(`{"key_limit":5}`)
    expect next_round() == "invited nobody, asked asha, short 1"
    hand_back(asha)
    expect next_round() == "invited esha farah, asked nobody, short 0"
  })
}

test "someone who handed back wins a tie, until they're next invited" with scenarios {
  with_server(() => {
    Team { gita, bala, .. } = ask_asha_and_bala()
    hand_back(bala)
    describe(gita, "g")
    publish_for_phone(2, "b")
    expect next_round() == "invited bala, asked chitra, short 3"

    set_policy(`{"invitation_hours":1,"is_paused":true}`)
    describe(bala, "h")
    wait(1h)
    expect status(bala) == "waiting"
    set_policy(`{"is_paused":false}`)
    expect invited_by_round() == "gita"
  })
}

test "a tester who refuses or doesn't answer keeps their key, and is spared for 14 days"
    with scenarios {
  with_server(() => {
    team = ask_asha_and_bala()
    keys = [team.asha, team.bala, team.chitra, team.dev].map(accept)
    until = team.bala.get("/me").text_at("until")
    refuse(team.bala)
    expect team.bala.get("/me").text_at("until") == until
    expect_not_asked(team.bala)
    expect next_round() == "invited nobody, asked chitra, short 2"

    for days in 1..=14 {
      wait(day - 1m)
      expect open_requests() == if days <= 2 { "asha chitra" } else { "nobody" }
      wait(1m)
      repeat_reports(team)
      run_round()
      expect open_requests() == match days {
        1 => "asha chitra"
        14 => "bala"
        else => "nobody"
      }
    }

    expect keys.all(is_live)
  })
}

test "an outage doesn't move a request's deadline, which can be answered until a round ends it"
    with scenarios {
  with_server(() => {
    Team { asha, bala, .. } = ask_asha_and_bala()
    deadline = asha.get("/me").text_at("hand_back_by")
    set_policy(`{"invitation_hours":100}`)
    move_clock(7h)
    run_round()
    expect asha.get("/me").text_at("hand_back_by") == deadline

    move_clock(42h)
    if each(true, false) { hand_back(asha) } else { refuse(asha) }
    expect open_requests() == "bala"
    run_round()
    expect_not_asked(bala)
    expect status(bala) == "testing"
  })
}

test "answers and rounds at the same time take each answer once, and only its giver's key"
    with scenarios {
  with_server(() => {
    Team { asha, bala, chitra, .. } = ask_asha_and_bala()
    (ashas_key, balas_key, chitras_key) = (accept(asha), accept(bala), accept(chitra))
    statuses = simulate(only: [], () => tasks.map_index(5, at => match at {
      0 => asha.post("/me/handback", "").status()
      1 => asha.delete("/me/handback").status()
      2 => bala.delete("/me/handback").status()
      else => try_to_run_round().status()
    }))

    has_handed_back = statuses[0] == 204
    expect statuses[..2].sorted() == [204, 409] and statuses[2..] == [204, 200, 200]
    expect is_live(ashas_key) != has_handed_back and is_live(balas_key) and is_live(chitras_key)
    run_round()
    expect seated() == if has_handed_back { "bala chitra dev esha" } else { "asha bala chitra dev" }
    expect open_requests() == "chitra"
  })
}

test "whatever fails, an answer that was taken is kept" with scenarios {
  with_server(() => {
    Team { asha, bala, .. } = ask_asha_and_bala()
    (ashas_key, balas_key) = (accept(asha), accept(bala))
    replies = simulate(() => tasks.map_index(3, at => match at {
      0 => asha.post("/me/handback", "")
      1 => bala.delete("/me/handback")
      else => try_to_run_round()
    }))

    run_round()
    if replies[0].end is :status(204) { expect not is_live(ashas_key) }
    if replies[1].end is :status(204) { expect_not_asked(bala) }
    expect status(asha) == if is_live(ashas_key) { "testing" } else { "waiting" }
    expect is_live(balas_key)
  })
}

data Four { asha: TestClient, bala: TestClient, chitra: TestClient, dev: TestClient }

// Each has one of the catalog's four phones, and there are three seats.
fn enroll_four() -> Four {
  phones = `{"phones":["a","b","c","d"],"languages":["hi"],"networks":["jio"]}`
  expect studio().put("/catalog", phones).status() == 204
  set_policy(`{"key_limit":3,"opponents":1}`)
  Four {
    asha: enroll("asha", "a hi jio"),
    bala: enroll("bala", "b hi jio"),
    chitra: enroll("chitra", "c hi jio"),
    dev: enroll("dev", "d hi jio"),
  }
}

// All but Dev have keys, and have played build 1.
fn play_first_build() -> Four {
  four = enroll_four()
  publish(1)
  expect invited_by_round() == "asha bala chitra"
  for tester in [four.asha, four.bala, four.chitra] {
    _ = accept(tester)
    expect report(tester, 1) == 204
  }

  expect tested_count() == 7
  four
}

test "recalling a mistyped build brings its coverage back, and frees lower numbers" with scenarios {
  with_server(() => {
    Four { asha, .. } = play_first_build()
    before = studio().get("/coverage").body
    publish(200)
    expect tested_count() == 0 and uncovered().count(gap => gap.is_stale) == 7
    expect refusal(try_to_publish(2)) == "409 not_newer"
    recall(200)

    restart()
    expect tested_count() == 7 and stale_pairs() == "" and studio().get("/coverage").body == before
    expect asha.get("/me").int_at("newest_build") == 1
    expect refusal(try_to_report(asha, 200)) == "400 unknown_build"
    publish_for_phone(2, "a")
    expect tested_count() == 5
  })
}

test "a recalled number can be published again with other changes" with scenarios {
  with_server(() => {
    _ = play_first_build()
    publish_for_phone(2, "b")
    recall(2)
    publish_for_phone(2, "a")
    expect tested_count() == 5 and stale_pairs() == "a+hi a+jio"
  })
}

test "builds are recalled newest first, and only by the studio" with scenarios {
  with_server(() => {
    Four { asha, .. } = play_first_build()
    publish_for_phone(2, "a")
    publish_for_phone(3, "b")
    expect refusal(studio().delete("/builds/2")) == "409 not_newest"
    for unknown in ["4", "0", "-3", "99999999999999999999", "newest"] {
      expect refusal(studio().delete("/builds/{unknown}")) == "404 unknown_build"
    }

    expect asha.delete("/builds/3").status() == 403
    expect anonymous().delete("/builds/3").status() == 401
    expect tested_count() == 3

    recall(3)
    expect tested_count() == 5
    expect refusal(studio().delete("/builds/3")) == "404 unknown_build"
    recall(2)
    expect tested_count() == 7
  })
}

test "a recall leaves testers finished, and the next round asks again" with scenarios {
  with_server(() => {
    Four { asha, bala, chitra, .. } = play_first_build()
    testers = [asha, bala, chitra]
    before = testers.map(it => it.get("/me").body)
    expect next_round() == "invited nobody, asked asha, short 1"
    publish(2)
    run_round()
    expect open_requests() == "nobody"

    recall(2)
    expect finished() == "asha bala chitra" and open_requests() == "nobody"
    expect testers.map(it => it.get("/me").body) == before
    expect next_round() == "invited nobody, asked asha, short 1"
  })
}

test "an invitation outlasts the recall of the build that it was for" with scenarios {
  with_server(() => {
    Four { chitra, dev, .. } = play_first_build()
    give_up(chitra)
    describe(dev, "c")
    expect invited_by_round() == "nobody"
    publish_for_phone(2, "c")
    expect invited_by_round() == "dev"
    deadline = dev.get("/me").text_at("until")

    recall(2)
    run_round()
    expect status(dev) == "invited" and dev.get("/me").text_at("until") == deadline
    expect is_live(accept(dev))
  })
}

test "a tester whose last report is of the build that's newest again isn't behind" with scenarios {
  with_server(() => {
    Four { asha, .. } = play_first_build()
    _ = enroll("gita", "a hi jio")
    publish_for_phone(2, "a")
    wait(72h)
    expect report(asha, 1) == 204

    is_recalled = each(true, false)
    if is_recalled {
      recall(2)
      publish_for_phone(2, "a")
    }

    set_policy(`{"key_limit":5}`)
    expect invited_by_round() == if is_recalled { "dev" } else { "dev gita" }
  })
}

test "once the only build is recalled, nobody is invited until there's another" with scenarios {
  with_server(() => {
    Four { asha, .. } = enroll_four()
    publish(1)
    recall(1)
    expect invited_by_round() == "nobody" and not asha.get("/me").contains("newest_build")
    publish(1)
    expect invited_by_round() == "asha bala chitra"
  })
}

test "plays of a recalled build cover no later one, and earlier plays still count" with scenarios {
  with_server(() => {
    Four { asha, bala, .. } = play_first_build()
    before = studio().get("/coverage").body
    publish(200)
    expect report(asha, 200) == 204 and report(bala, 200) == 204 and tested_count() == 5

    restart()
    recall(200)
    expect studio().get("/coverage").body == before
    publish_for_phone(each(2, 200), "a")
    expect stale_pairs() == "a+hi a+jio"
  })
}

test "a play that was reported late counts once the build after it is recalled" with scenarios {
  with_server(() => {
    Four { asha, .. } = play_first_build()
    for number in [2, 3] { publish_for_phone(number, "a") }

    expect report(asha, 3) == 204 and report(asha, 2) == 204
    for number in [3, 2] {
      recall(number)
      expect tested_count() == 7
    }

    recall(1)
    publish(1)
    expect tested_count() == 0 and stale_pairs() == ""
  })
}

test "a recall keeps open requests, and reports of the build that's recalled" with scenarios {
  with_server(() => {
    Four { asha, bala, .. } = play_first_build()
    publish_for_phone(2, "b")
    expect report(asha, 2) == 204 and report(bala, 2, "could_not_play") == 204
    expect next_round() == "invited nobody, asked asha, short 1"
    before = listed_testers().map(it => (it.until, it.hand_back_by, it.last_report))

    recall(2)
    expect listed_testers().map(it => (it.until, it.hand_back_by, it.last_report)) == before
    publish_for_phone(2, "b")
    expect failing_pairs() == "b+hi 1/1, b+jio 1/1"
    hand_back(asha)
  })
}

test "recalls, a report and a round at the same time recall one build, and leave no play of it"
    with scenarios {
  with_server(() => {
    Four { asha, .. } = play_first_build()
    before = studio().get("/coverage").body
    publish(2)
    statuses = simulate(only: [], () => tasks.map_index(4, at => match at {
      0 => report(asha, 2)
      1 => try_to_run_round().status()
      else => studio().delete("/builds/2").status()
    }))

    was_in_time = studio().get("/testers").int_at("testers.0.last_report.build") == 2
    expect statuses[0] == if was_in_time { 204 } else { 400 }
    expect statuses[1] == 200 and statuses[2..].sorted() == [204, 404]
    expect studio().get("/coverage").body == before and seated() == "asha bala chitra"
    publish(2)
    expect tested_count() == 0
  })
}

test "whatever fails, a build is recalled with its plays or not at all" with scenarios {
  with_server(() => {
    Four { asha, bala, chitra, .. } = play_first_build()
    keys = [asha, bala, chitra].map(accept)
    publish(2)
    expect report(asha, 2) == 204
    reply = simulate(() => studio().delete("/builds/2"))

    is_recalled = asha.get("/me").int_at("newest_build") == 1
    if reply.end is :status(204) { expect is_recalled }
    expect tested_count() == if is_recalled { 7 } else { 3 }

    // Trying again never takes the build before it.
    expect studio().delete("/builds/2").status() == if is_recalled { 404 } else { 204 }
    publish_for_phone(2, "a")
    expect tested_count() == 5 and keys.all(is_live)
  })
}

test "testers whose deadlines pass while the disk is full keep their keys" with scenarios {
  with_server(() => {
    Four { asha, bala, chitra, dev } = enroll_four()
    leave(dev)
    publish(1)
    run_round()
    testers = [asha, bala, chitra]
    keys = testers.map(tester => {
      key = accept(tester)
      expect report(tester, 1) == 204
      wait(5h)
      key
    })

    wait(day * 7 - 20h)
    set_free_bytes(0)
    for _ in 0..18 {
      for tester in testers { expect report(tester, 1) == 507 }

      wait(1h, jumps: 12)
    }

    set_free_bytes(ample_space)
    wait(10m)
    expect keys.all(is_live) and testers.all(tester => report(tester, 1) == 204)
  })
}

test "a full disk is an outage even if the studio asks for rounds" with scenarios {
  with_server(() => {
    Four { asha, bala, chitra, dev } = play_first_build()
    keys = [asha, bala, chitra].map(accept)
    set_free_bytes(0)
    for _ in 0..8 {
      expect report(asha, 1) == 507 and report(bala, 1) == 507
      for _ in 0..6 {
        wait(4h, jumps: 4)
        _ = try_to_run_round()
      }
    }

    set_free_bytes(ample_space)
    wait(10m)
    expect keys.all(is_live)

    report_daily([asha, bala], days: 7)
    wait(50m)
    expect is_live(keys[0]) and is_live(keys[1])
    expect status(chitra) == "resting" and status(dev) == "invited"
  })
}

// A disk that has no room for a report may still have a few bytes for something smaller.
type Shortage = memory | disk(free_bytes: Int)

// Asha has a key, and Bala and Chitra have keys or invitations, which all run out within a day. Dev
// may be waiting for a seat. Nobody has reported build 2. Returns Asha.
fn draw_seats(edit rng: random.Rng) -> TestClient {
  Four { asha, bala, chitra, dev } = enroll_four()
  if rng.below(2) == 0 { leave(dev) }
  set_policy(`{"silence_days":1,"invitation_hours":24}`)
  publish(1)
  run_round()
  for at, person in [asha, bala, chitra] {
    if at > 0 and rng.below(3) == 0 { continue }
    _ = accept(person)
    if rng.below(2) == 0 { expect report(person, 1) == 204 }
    wait(1h * rng.below(4), jumps: 2)
  }

  publish(2)
  asha
}

test "while there's no room for a report, no seat is lost and nobody's time runs" (seed: u64)
    with scenarios {
  with_server(() => {
    var rng = random.new(seed)
    asha = draw_seats(edit rng)
    shortage = [Shortage.memory, :memory, :disk(0), :disk(rng.below(400))][rng.below(4)]
    match shortage {
      :memory => runtime.simulate_memory_shortage(true)
      :disk(free_bytes) => set_free_bytes(free_bytes)
    }

    while report(asha, 2) == 204 {}  // These use up any room that the journal had set aside.

    (before, began) = (deadlines(), Clock.now())
    for _ in 0..7 + rng.below(5) {
      wait(1h * (1 + rng.below(5)), jumps: 2)
      match rng.below(4) {
        0 | 1 => expect try_to_run_round().status() == 507
        2 => set_policy(json.object().put("handback_limit", rng.below(100)).finish())
        else => {}
      }

      expect report(asha, 2) == 507 and deadlines() == before
    }

    runtime.simulate_memory_shortage(false)
    set_free_bytes(ample_space)
    wait(2m)

    // The outage counts from the round before it to the round after it.
    (after, length) = (deadlines(), Clock.now() - began)
    for at, (contact, until) in before {
      expect after[at].0 == contact and length - 2m <= after[at].1 - until <= length + 5m
    }

    wait(day + 10m, jumps: 6)
    expect listed_testers().all(it => it.contact == "dev")
  })
}

test "nobody loses a key when rounds themselves use up the disk" with scenarios {
  with_server(() => {
    set_policy(`{"silence_days":1}`)
    Four { asha, bala, chitra, .. } = play_first_build()
    keys = [asha, bala, chitra].map(accept)
    set_policy(`{"key_limit":4}`)
    set_free_bytes(100 * each(0..25))
    wait(day * 2, jumps: 20)
    expect keys.all(is_live)
  })
}

test "rounds go on when a clock that was ahead during a shortage is put right" with scenarios {
  with_server(() => {
    _ = play_first_build()
    runtime.simulate_memory_shortage(true)
    move_clock(day * 365)
    wait(6m)
    move_clock(day * -365)
    runtime.simulate_memory_shortage(false)
    set_policy(`{"key_limit":4}`)
    wait(6m)
    expect seated() == "asha bala chitra dev"
  })
}

test "another is invited for the pairs of a tester who falls back to the previous build"
    with scenarios {
  with_server(() => {
    Four { asha, .. } = play_first_build()
    _ = enroll("gita", "a hi jio")
    publish_for_phone(2, "a")
    expect report(asha, 2, "could_not_play") == 204 and report(asha, 1) == 204

    restart()
    expect stale_pairs() == "a+hi a+jio" and failing_pairs() == "a+hi 1/1, a+jio 1/1"
    set_policy(`{"key_limit":6}`)
    expect invited_by_round() == "dev gita"

    expect report(asha, 2) == 204
    publish_for_phone(3, "a")
    expect stale_pairs() == "a+hi a+jio" and failing_pairs() == ""
  })
}

test "recalling the build that a tester couldn't play leaves only their last report"
    with scenarios {
  with_server(() => {
    Four { asha, .. } = play_first_build()
    for number in [2, 3] { publish_for_phone(number, "a") }

    expect report(asha, 3, "could_not_play") == 204 and report(asha, 2) == 204
    expect failing_pairs() == "a+hi 1/1, a+jio 1/1"
    recall(3)
    publish_for_phone(3, "a")
    expect stale_pairs() == "a+hi a+jio" and failing_pairs() == ""

    expect report(asha, 3, "could_not_play") == 204
    recall(3)
    publish_for_phone(3, "a")
    expect failing_pairs() == "a+hi 1/1, a+jio 1/1"
    expect report(asha, 2) == 204
    expect stale_pairs() == "a+hi a+jio" and failing_pairs() == ""
  })
}

test "nobody loses a key while there's no build, and the next gives everyone their full time"
    with scenarios {
  with_server(() => {
    Four { asha, bala, chitra, dev } = play_first_build()
    keys = [asha, bala, chitra].map(accept)
    set_policy(`{"key_limit":4}`)
    expect invited_by_round() == "dev"
    recall(1)
    wait(day * 8)
    expect status(dev) == "resting" and keys.all(is_live)
    expect refusal(try_to_report(asha, 1)) == "400 unknown_build"

    publish(1)
    expect [asha, bala, chitra].all(it => it.get("/me").is_time_near("until", day * 7))
    report_daily([asha, bala], days: 7)
    wait(1h)
    expect is_live(keys[0]) and is_live(keys[1]) and status(chitra) == "resting"
  })
}

test "an invitee who changes their traits and changes them back rests, and another is invited"
    with scenarios {
  with_server(() => {
    Four { dev, .. } = play_first_build()
    gita = enroll("gita", "d hi jio")
    set_policy(`{"key_limit":6}`)
    expect invited_by_round() == "dev"
    describe(dev, "d", [20, 21])
    expect status(dev) == "invited"

    describe(dev, "a")
    expect status(dev) == "resting" and dev.get("/me").is_time_near("until", 48h)
    rest_end = dev.get("/me").text_at("until")
    describe(dev, "d")
    expect dev.get("/me").text_at("until") == rest_end
    expect invited_by_round() == "gita"

    give_up(gita)
    wait(47h)
    expect status(dev) == "resting"
    wait(2h)
    expect status(dev) == "invited"
  })
}

// Invites Asha, Bala and Chitra for this many hours, and then stops the server for five. Returns
// their deadlines from before that.
fn stop_after_inviting(hours: Int) -> List<(Text, Moment)> {
  set_policy(json.object().put("invitation_hours", hours).finish())
  publish(1)
  expect invited_by_round() == "asha bala chitra"
  before = deadlines()
  restart(after: 5h)
  wait(5s)
  before
}

test "an outage of over half an invitation's time doesn't use it up" with scenarios {
  with_server(() => {
    Four { asha, bala, chitra, .. } = enroll_four()
    _ = stop_after_inviting(4)
    expect [asha, bala, chitra].all(it => status(it) == "invited") and is_live(accept(asha))
    wait(3h)
    expect status(bala) == "invited"
    wait(2h)
    expect status(bala) == "resting"
  })
}

test "a short outage moves no longer invitation's deadline" with scenarios {
  with_server(() => {
    _ = enroll_four()
    before = stop_after_inviting(12)
    run_round()
    expect deadlines() == before
  })
}

// Two night owls wait, who can only be invited while each tester needs one opponent.
fn with_build(scene: fn()) {
  with_server(() => {
    for name in ["owl", "bat"] { _ = enroll(name, "redmi ta jio", [23]) }

    publish(1)
    scene()
  })
}

// A volunteer who is asked for their key, two spares who are invited, and the studio. Each such
// group has its own hour, so that the spares are needed as opponents.
fn set_up_volunteer(name: Str) -> Customer {
  usual: List<Int> = [access_test.names.find_where(it => it == name) else panic("an unknown name")]
  traits = if usual == [0] { "redmi hi jio" } else { "galaxy ta wifi" }
  (tester, spare) = (enroll(name, traits, usual), enroll("{name}-spare", traits, usual))
  _ = enroll("{name}-third", traits, usual)
  key_limit = studio().get("/testers").int_at("testers.size") + 3
  set_policy(json.object().put("key_limit", key_limit).put("opponents", 2).finish())
  run_round()
  _ = accept(tester)
  expect report(tester, 1) == 204
    and tester.put("/me/profile", profile(traits, usual)).status() == 204
  set_policy(`{"opponents":1}`)
  run_round()
  expect tester.get("/me").contains("hand_back_by")
  Customer {
    people: [tester, spare],
    staff: [studio()],
    staff_only: [
      "/volunteers",
      "/tokens",
      "/policy",
      "/rounds",
      "/testers",
      "/coverage",
      "PUT /catalog",
      "DELETE /builds/:number",
    ],
  }
}

test "each route keeps volunteers apart" with scenarios {
  set_time_limit(5m)

  // The catalog's names are public, and any volunteer may choose them.
  access_test.run(with_build, set_up_volunteer, [
    :shared_input("PUT /me/profile", "phone"),
    :shared_input("PUT /me/profile", "language"),
    :shared_input("PUT /me/profile", "network"),
    // A number works only once. The test of builds tries it as a volunteer.
    :untested("POST /builds"),
  ])
}

// The store repeats a reply without running the change, so the proof of privacy doesn't see this.
test "repeating another volunteer's idempotency key doesn't give their key away" with scenarios {
  with_server(() => {
    (asha, bala, chitra) = invite_two()
    key = accept(asha.with_header("idempotency-key", "the-same-for-everyone"))
    expect accept(bala.with_header("idempotency-key", "the-same-for-everyone")) != key
    reply = chitra.with_header("idempotency-key", "the-same-for-everyone").post("/me/key", "")
    expect reply.status() == 409 and not reply.contains(key)
  })
}

// A key can't be the secret here, since the outsiders would be given it to try at /keys/check.
test "nobody can tell that another volunteer has played" with scenarios {
  two_worlds.run(with_server, worlds => {
    (asha, bala, chitra) = invite_two()
    _ = accept(asha)
    _ = worlds.secretly(
      owner: asha,
      outsiders: [bala, chitra, anonymous()],
      () => try_to_report(asha, 1),
    )
  })
}

test "nobody can tell that another volunteer has declined" with scenarios {
  two_worlds.run(with_server, worlds => {
    (asha, bala, chitra) = invite_two()
    _ = worlds.secretly(
      owner: asha,
      outsiders: [bala, chitra, anonymous()],
      () => asha.delete("/me/key"),
    )
  })
}

test "nobody can tell that another tester has refused" with scenarios {
  two_worlds.run(with_server, worlds => {
    Team { asha, gita, bala, chitra, .. } = ask_asha_and_bala()
    _ = worlds.secretly(
      owner: asha,
      outsiders: [bala, chitra, gita, anonymous()],
      () => asha.delete("/me/handback"),
    )
  })
}

test "nobody can tell what another volunteer plays with, or when" with scenarios {
  two_worlds.run(with_server, worlds => {
    (asha, bala, chitra) = invite_two()
    _ = worlds.secretly(
      owner: chitra,
      outsiders: [asha, bala, anonymous()],
      () => chitra.put("/me/profile", profile("galaxy hi wifi", [3])),
    )
  })
}

test "no sequence of requests breaks a rule" (seed: request_search.Seed) with scenarios {
  request_search.run(with_build, seed, set_up_volunteer)
}
