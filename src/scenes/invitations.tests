// Whom a round invites, within the limit and with opponents.
import tasks
import server/scenarios { wait }
import ../main { catalog, with_server }
import ./cast { invite_two, start_two_testers }
import ./helpers {
  accept, enroll, give_up, invited_by_round, leave, publish, publish_for_phone, report, run_round,
  seated, set_policy, status, studio, try_to_run_round,
}

test "invitations begin with the first build, and go to those who cover the most" with scenarios {
  with_server(() => {
    set_policy(`{"key_limit":2,"opponents":1}`)
    _ = enroll("asha", "redmi hi jio")
    _ = enroll("bala", "redmi hi wifi")
    _ = enroll("chitra", "galaxy ta wifi")
    _ = enroll("dev", "redmi hi jio")
    wait(6m)
    expect seated() == "nobody"

    publish(1)
    wait(6m)
    expect seated() == "asha chitra"

    // Dev would add nothing, so the fourth seat stays free.
    set_policy(`{"key_limit":4}`)
    run_round()
    expect seated() == "asha bala chitra"
  })
}

test "nobody is invited for a tested pair until a build makes it stale" with scenarios {
  with_server(() => {
    (asha, bala, _) = invite_two()
    _ = (accept(asha), accept(bala))
    expect report(asha, 1) == 204 and asha.delete("/me").status() == 204
    expect report(bala, 1) == 204 and bala.delete("/me").status() == 204
    _ = enroll("dev", "galaxy ta wifi")
    publish(2, `{}`)
    run_round()
    expect seated() == "nobody"

    publish(3, `{"networks":["jio"]}`)
    run_round()
    expect seated() == "chitra dev"
  })
}

test "nobody is invited for a phone, language or network that has left the catalog" with scenarios {
  with_server(() => {
    for name in ["asha", "bala", "chitra"] { _ = enroll(name, "redmi hi jio") }
    expect studio().put("/catalog", catalog.replace(each("redmi", "hi", "jio"), "new")).status()
      == 204
    publish(1)
    run_round()
    expect seated() == "nobody"

    expect studio().put("/catalog", catalog).status() == 204
    run_round()
    expect seated() == "asha bala chitra"
  })
}

test "nobody is invited without opponents, and a lost opponent is replaced" with scenarios {
  with_server(() => {
    publish(1)
    asha = enroll("asha", "redmi hi jio", [2, 3])
    _ = enroll("bala", "redmi hi jio", [3])
    _ = enroll("chitra", "galaxy ta wifi", [4])
    run_round()
    expect seated() == "nobody"

    _ = enroll("dev", "redmi hi jio", [3, 4])
    run_round()
    expect seated() == "asha bala dev"

    leave(asha)
    expect studio().get("/testers").json_at("testers.0.has_opponents") == "false"
    _ = enroll("esha", "redmi hi jio", [3])
    run_round()
    expect seated() == "bala dev esha"
    expect studio().get("/testers").json_at("testers.0.has_opponents") == "true"
  })
}

test "an invitee's lost opponents are replaced only once they have a key or an uncovered pair"
    with scenarios {
  with_server(() => {
    (asha, bala, chitra) = start_two_testers()
    expect report(asha, 1) == 204 and bala.delete("/me/key").status() == 204
    expect invited_by_round() == "chitra"

    give_up(asha)
    expect invited_by_round() == "nobody"
    expect seated() == "chitra" and status(chitra) == "invited"
    expect studio().get("/testers").json_at("testers.0.has_opponents") == "false"

    if each(true, false) { _ = accept(chitra) } else { publish(2) }
    expect invited_by_round() == "dev"
  })
}

test "an invitee isn't found opponents for stale pairs that have left the catalog" with scenarios {
  with_server(() => {
    (asha, bala, _) = start_two_testers()
    _ = enroll("esha", "galaxy ta wifi")
    expect report(asha, 1) == 204 and bala.delete("/me/key").status() == 204
    expect invited_by_round() == "chitra"

    publish_for_phone(2, "redmi")
    expect studio().put("/catalog", catalog.replace("redmi", "nokia")).status() == 204
    give_up(asha)
    expect invited_by_round() == "nobody"
  })
}

test "the limit can't go below what is out, and a pause stops invitations" with scenarios {
  with_server(() => {
    set_policy(`{"opponents":1,"is_paused":true}`)
    publish(1)
    for name in ["asha", "bala"] { _ = enroll(name, "redmi hi jio") }
    run_round()
    expect seated() == "nobody"

    set_policy(`{"is_paused":false}`)
    run_round()
    expect studio().patch("/policy", `{"key_limit":1}`).status() == 409
    expect studio().get("/policy").int_at("key_limit") == 500
    set_policy(`{"key_limit":2}`)
    expect seated() == "asha bala"
  })
}

test "a round and a lower limit at the same time leave no more seats than the limit"
    with scenarios {
  with_server(() => {
    _ = invite_two()
    _ = enroll("dev", "galaxy hi wifi")
    set_policy(`{"key_limit":3}`)
    replies = simulate(only: [], () => tasks.map_index(2, at => {
      if at == 0 { studio().patch("/policy", `{"key_limit":2}`) } else { try_to_run_round() }
    }))

    expect replies[1].status() == 200
    outcome = (replies[0].status(), seated())
    expect outcome == (200, "asha bala") or outcome == (409, "asha bala dev")
  })
}
