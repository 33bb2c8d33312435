// The catalog, enrolment, profiles and tokens.
import json
import server/scenarios { anonymous, as_user, wait }
import ../main { with_server }
import ./cast { Cast, invite_three, play_first_build }
import ./helpers {
  accept, add_ta_and_wifi, catalog_json, describe, enroll, give_up, invited_by_round, is_live,
  leave, profile, restart, seated, set_policy, status, studio, tested_count, try_to_enroll,
}

test "the studio sets the catalog, and anyone can read it" with scenarios {
  with_server(() => {
    expect anonymous().put("/catalog", catalog_json()).status() == 401
    for bad_name in ["a", "", " z"] {
      catalog = catalog_json().replace(`"b"`, json.quote(bad_name))
      expect studio().put("/catalog", catalog).status() == 400
    }

    restart()
    expect anonymous().get("/catalog").body
      == `{"phones":["a","b","c","d"],"languages":["hi"],"networks":["jio"]}`
  })
}

test "a volunteer describes themselves, and can leave" with scenarios {
  with_server(() => {
    add_ta_and_wifi()
    (asha, bala) = (enroll("asha", "a hi jio"), enroll("bala", "a hi jio"))
    expect asha.put("/me/profile", profile("b ta wifi", [23, 0])).status() == 204
    expect asha.get("/me").json_at("profile") == profile("b ta wifi", [23, 0])
    expect bala.get("/me").json_at("profile") == profile("a hi jio")
    expect asha.put("/catalog", catalog_json()).status() == 403
    expect studio().get("/me").status() == 404

    leave(asha)
    expect asha.get("/me").status() == 401
  })
}

test "a profile needs listed traits and real hours" with scenarios {
  with_server(() => {
    asha = enroll("asha", "a hi jio")
    for bad in [
      profile("z hi jio"),
      profile("a bn jio"),
      profile("a hi airtel"),
      profile("a jio hi"),
      profile("b hi jio", []),
      profile("b hi jio", [24]),
      profile("b hi jio", [9, 9]),
    ] {
      expect try_to_enroll("bala", bad).status() == 400
      expect asha.put("/me/profile", bad).status() == 400
    }
  })
}

test "a contact is enrolled once, and a lost token is replaced" with scenarios {
  with_server(() => {
    add_ta_and_wifi()
    asha = enroll("asha", "a hi jio")
    expect try_to_enroll("Asha", profile("b ta wifi")).status() == 409
    expect studio().post("/tokens", `{"contact":"bala"}`).status() == 404

    asha_again = as_user("asha").with_login(studio().post("/tokens", `{"contact":"ASHA"}`))
    expect asha.get("/me").status() == 401
    expect asha_again.get("/me").text_at("contact") == "asha"
  })
}

test "a new token leaves a tester's key as it is, and can give it back" with scenarios {
  with_server(() => {
    Cast { asha, .. } = play_first_build()
    (key, before) = (accept(asha), asha.get("/me").body)
    asha_again = as_user("asha").with_login(studio().post("/tokens", `{"contact":"asha"}`))
    expect asha.get("/me").status() == 401 and is_live(key)
    expect asha_again.get("/me").body == before

    give_up(asha_again)
    expect status(asha_again) == "resting" and not is_live(key) and tested_count() == 7
  })
}

test "someone who leaves can enroll again, and what they tested still counts" with scenarios {
  with_server(() => {
    Cast { asha, .. } = play_first_build()
    key = accept(asha)
    leave(asha)
    expect not is_live(key)

    enrolled = try_to_enroll("asha", profile("a hi jio"))
    expect enrolled.status() == 201 and asha.get("/me").status() == 401
    expect status(as_user("asha").with_login(enrolled)) == "waiting" and tested_count() == 7
    expect invited_by_round() == "dev"
  })
}

test "new traits end an invitation, and are refused with a key" with scenarios {
  with_server(() => {
    add_ta_and_wifi()
    Cast { asha, bala, .. } = invite_three()
    _ = accept(asha)
    expect asha.put("/me/profile", profile("b hi jio")).status() == 409
    describe(asha, "a hi jio", [20, 21])
    describe(bala, "b hi jio", [21])
    expect seated() == "asha bala chitra"
    describe(bala, "b ta jio")
    expect seated() == "asha chitra"
  })
}

test "an invitee who changes their traits and changes them back rests, and another is invited"
    with scenarios {
  with_server(() => {
    Cast { dev, .. } = play_first_build()
    gita = enroll("gita", "d hi jio")
    set_policy(`{"key_limit":6}`)
    expect invited_by_round() == "dev"
    describe(dev, "d hi jio", [20, 21])
    expect status(dev) == "invited"

    describe(dev, "a hi jio")
    expect status(dev) == "resting" and dev.get("/me").is_time_near("until", 48h)
    rest_end = dev.get("/me").text_at("until")
    describe(dev, "d hi jio")
    expect dev.get("/me").text_at("until") == rest_end
    expect invited_by_round() == "gita"

    give_up(gita)
    wait(47h)
    expect status(dev) == "resting"
    wait(2h)
    expect status(dev) == "invited"
  })
}
