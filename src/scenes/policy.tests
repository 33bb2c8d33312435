// Setting the policy.
import json
import tasks
import server/scenarios
import ../main { with_server }
import ./cast { invite_three, play_first_build }
import ./helpers {
  enroll, publish, restart, run_round, seated, set_policy, studio, try_to_run_round,
}

test "a policy with a number out of range changes nothing, and the highest are kept"
    with scenarios {
  with_server(() => {
    _ = play_first_build()
    ranges = [
      ("key_limit", 0, 5_000),
      ("opponents", 1, 10),
      ("invitation_hours", 1, 720),
      ("silence_days", 1, 365),
    ]
    before = studio().get("/policy").body
    for (field, lowest, highest) in ranges {
      for bad in [lowest - 1, highest + 1] {
        changes = json.object().put(field, bad).put("is_paused", true).finish()
        expect studio().patch("/policy", changes).status() == 400
        expect studio().get("/policy").body == before
      }
    }

    for (field, _, highest) in ranges { set_policy(json.object().put(field, highest).finish()) }

    restart()
    for (field, _, highest) in ranges { expect studio().get("/policy").int_at(field) == highest }
  })
}

test "the limit can't go below what is out, and a pause stops invitations" with scenarios {
  with_server(() => {
    set_policy(`{"opponents":1,"is_paused":true}`)
    publish(1)
    for name in ["asha", "bala"] { _ = enroll(name, "a hi jio") }
    run_round()
    expect seated() == "nobody"

    set_policy(`{"is_paused":false}`)
    run_round()
    expect studio().patch("/policy", `{"key_limit":1}`).status() == 409
    expect studio().get("/policy").int_at("key_limit") == 500
    set_policy(`{"key_limit":2}`)
    expect seated() == "asha bala"
  })
}

test "a round and a lower limit at the same time leave no more seats than the limit"
    with scenarios {
  with_server(() => {
    _ = invite_three()
    set_policy(`{"key_limit":4}`)
    replies = simulate(only: [], () => tasks.map_index(2, at => {
      if at == 0 { studio().patch("/policy", `{"key_limit":3}`) } else { try_to_run_round() }
    }))

    expect replies[1].status() == 200
    outcome = (replies[0].status(), seated())
    expect outcome == (200, "asha bala chitra") or outcome == (409, "asha bala chitra dev")
  })
}
