// Whom a round invites, and the opponents whom it finds for them.
import server/scenarios { TestClient, wait }
import ../main { with_server }
import ./cast { Cast, play_first_build, wait_behind_asha }
import ./helpers {
  accept, add_ta_and_wifi, catalog_json, enroll, give_up, invited_by_round, leave, publish,
  publish_for_phone, report, run_round, seated, set_catalog, set_policy, status, studio,
}

test "invitations begin with the first build, and go to those who cover the most" with scenarios {
  with_server(() => {
    add_ta_and_wifi()
    set_policy(`{"key_limit":2,"opponents":1}`)
    _ = enroll("asha", "a hi jio")
    _ = enroll("bala", "a hi wifi")
    _ = enroll("chitra", "b ta wifi")
    _ = enroll("dev", "a hi jio")
    wait(6m)
    expect seated() == "nobody"

    publish(1)
    wait(6m)
    expect seated() == "asha chitra"

    // Dev would add nothing, so the fourth seat stays free.
    set_policy(`{"key_limit":4}`)
    run_round()
    expect seated() == "asha bala chitra"
  })
}

test "nobody is invited for a tested pair until a build makes it stale" with scenarios {
  with_server(() => {
    cast = play_first_build()
    for person in [cast.dev] + cast.first_three() { leave(person) }

    _ = (enroll("gita", "a hi jio"), enroll("hari", "b hi jio"))
    publish(2, `{}`)
    run_round()
    expect seated() == "nobody"

    publish(3, each(`{"networks":["jio"]}`, `{"phones":["a"]}`))
    run_round()
    expect seated() == "gita hari"
  })
}

test "nobody is invited for a phone, language or network that has left the catalog" with scenarios {
  with_server(() => {
    for name in ["asha", "bala", "chitra"] { _ = enroll(name, "a hi jio") }
    set_catalog(catalog_json().replace(each(`"a"`, `"hi"`, `"jio"`), `"new"`))
    publish(1)
    run_round()
    expect seated() == "nobody"

    set_catalog(catalog_json())
    run_round()
    expect seated() == "asha bala chitra"
  })
}

test "nobody is invited without opponents, and a lost opponent is replaced" with scenarios {
  with_server(() => {
    publish(1)
    asha = enroll("asha", "a hi jio", [2, 3])
    _ = enroll("bala", "a hi jio", [3])
    _ = enroll("chitra", "c hi jio", [4])
    run_round()
    expect seated() == "nobody"

    _ = enroll("dev", "a hi jio", [3, 4])
    run_round()
    expect seated() == "asha bala dev"

    leave(asha)
    expect studio().get("/testers").json_at("testers.0.has_opponents") == "false"
    _ = enroll("esha", "a hi jio", [3])
    run_round()
    expect seated() == "bala dev esha"
    expect studio().get("/testers").json_at("testers.0.has_opponents") == "true"
  })
}

// Asha has played, and the other testers have gone, so Gita is invited only as her opponent.
fn invite_gita_as_opponent() -> (TestClient, TestClient) {
  (Cast { asha, bala, chitra, .. }, gita) = wait_behind_asha()
  expect report(asha, 1) == 204
  give_up(bala)
  give_up(chitra)
  expect invited_by_round() == "gita"
  (asha, gita)
}

test "an invitee's lost opponents are replaced only once they have a key or an uncovered pair"
    with scenarios {
  with_server(() => {
    (asha, gita) = invite_gita_as_opponent()
    give_up(asha)
    expect invited_by_round() == "nobody"
    expect seated() == "gita" and status(gita) == "invited"
    expect studio().get("/testers").json_at("testers.0.has_opponents") == "false"

    if each(true, false) { _ = accept(gita) } else { publish(2) }
    expect invited_by_round() == "hari"
  })
}

test "an invitee isn't found opponents for stale pairs that have left the catalog" with scenarios {
  with_server(() => {
    (asha, _) = invite_gita_as_opponent()
    _ = enroll("esha", "b hi jio")
    publish_for_phone(2, "a")
    set_catalog(catalog_json(phones: "b c d"))
    give_up(asha)
    expect invited_by_round() == "nobody"
  })
}
