// What each caller can see and change, and generated requests to every route.
import json
import server/access_test { Customer }
import server/request_search
import server/scenarios { anonymous }
import server/two_worlds
import ../main { with_server }
import ./cast { Cast, ask_asha_and_bala, invite_three }
import ./helpers {
  accept, add_ta_and_wifi, enroll, profile, publish, report, run_round, set_policy, studio,
  try_to_report,
}

// Two night owls wait, who can only be invited while each tester needs one opponent.
fn with_build(scene: fn()) {
  with_server(() => {
    add_ta_and_wifi()
    for name in ["owl", "bat"] { _ = enroll(name, "a ta jio", [23]) }

    publish(1)
    scene()
  })
}

// A volunteer who is asked for their key, two spares who are invited, and the studio. Each such
// group has its own hour, so that the spares are needed as opponents.
fn set_up_volunteer(name: Str) -> Customer {
  usual: List<Int> = [access_test.names.find_where(it => it == name) else panic("an unknown name")]
  traits = if usual == [0] { "a hi jio" } else { "b ta wifi" }
  (tester, spare) = (enroll(name, traits, usual), enroll("{name}-spare", traits, usual))
  _ = enroll("{name}-third", traits, usual)
  key_limit = studio().get("/testers").int_at("testers.size") + 3
  set_policy(json.object().put("key_limit", key_limit).put("opponents", 2).finish())
  run_round()
  _ = accept(tester)
  expect report(tester, 1) == 204
    and tester.put("/me/profile", profile(traits, usual)).status() == 204
  set_policy(`{"opponents":1}`)
  run_round()
  expect tester.get("/me").contains("hand_back_by")
  Customer {
    people: [tester, spare],
    staff: [studio()],
    staff_only: [
      "/volunteers",
      "/tokens",
      "/policy",
      "/rounds",
      "/testers",
      "/coverage",
      "PUT /catalog",
      "DELETE /builds/:number",
    ],
  }
}

test "each route keeps volunteers apart" with scenarios {
  set_time_limit(5m)

  // The catalog's names are public, and any volunteer may choose them.
  access_test.run(with_build, set_up_volunteer, [
    :shared_input("PUT /me/profile", "phone"),
    :shared_input("PUT /me/profile", "language"),
    :shared_input("PUT /me/profile", "network"),
    // A number works only once. The test of builds tries it as a volunteer.
    :untested("POST /builds"),
  ])
}

test "no sequence of requests breaks a rule" (seed: request_search.Seed) with scenarios {
  request_search.run(with_build, seed, set_up_volunteer)
}

// The store repeats a reply without running the change, so the proof of privacy doesn't see this.
test "repeating another volunteer's idempotency key doesn't give their key away" with scenarios {
  with_server(() => {
    Cast { asha, bala, dev, .. } = invite_three()
    key = accept(asha.with_header("idempotency-key", "the-same-for-everyone"))
    expect accept(bala.with_header("idempotency-key", "the-same-for-everyone")) != key
    reply = dev.with_header("idempotency-key", "the-same-for-everyone").post("/me/key", "")
    expect reply.status() == 409 and not reply.contains(key)
  })
}

// A key can't be the secret here, since the outsiders would be given it to try at /keys/check.
test "nobody can tell that another volunteer has played" with scenarios {
  two_worlds.run(with_server, worlds => {
    Cast { asha, bala, dev, .. } = invite_three()
    _ = accept(asha)
    _ = worlds.secretly(
      owner: asha,
      outsiders: [bala, dev, anonymous()],
      () => try_to_report(asha, 1),
    )
  })
}

test "nobody can tell that another volunteer has declined" with scenarios {
  two_worlds.run(with_server, worlds => {
    Cast { asha, bala, dev, .. } = invite_three()
    _ = worlds.secretly(
      owner: asha,
      outsiders: [bala, dev, anonymous()],
      () => asha.delete("/me/key"),
    )
  })
}

test "nobody can tell that another tester has refused" with scenarios {
  two_worlds.run(with_server, worlds => {
    Cast { asha, bala, chitra, .. } = ask_asha_and_bala()
    gita = enroll("gita", "a hi jio")
    _ = worlds.secretly(
      owner: asha,
      outsiders: [bala, chitra, gita, anonymous()],
      () => asha.delete("/me/handback"),
    )
  })
}

test "nobody can tell what another volunteer plays with, or when" with scenarios {
  two_worlds.run(with_server, worlds => {
    add_ta_and_wifi()
    Cast { asha, bala, dev, .. } = invite_three()
    _ = worlds.secretly(
      owner: dev,
      outsiders: [asha, bala, anonymous()],
      () => dev.put("/me/profile", profile("b hi wifi", [3])),
    )
  })
}
