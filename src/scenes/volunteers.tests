// The catalog, enrolment, profiles and tokens.
import server/scenarios { anonymous, as_user, wait }
import ../main { catalog, with_server }
import ./cast { Cast, invite_two, play_first_build }
import ./helpers {
  accept, describe, enroll, give_up, invited_by_round, leave, profile, restart, seated, set_policy,
  status, studio, try_to_enroll,
}

test "the studio sets the catalog, and anyone can read it" with scenarios {
  with_server(() => {
    expect anonymous().put("/catalog", catalog).status() == 401
    for bad_name in ["redmi", "", " nokia"] {
      expect studio().put("/catalog", catalog.replace("galaxy", bad_name)).status() == 400
    }

    restart()
    expect anonymous().get("/catalog").body == catalog
  })
}

test "a volunteer describes themselves, and can leave" with scenarios {
  with_server(() => {
    (asha, bala) = (enroll("asha", "redmi hi jio"), enroll("bala", "redmi hi jio"))
    expect asha.put("/me/profile", profile("galaxy ta wifi", [23, 0])).status() == 204
    expect asha.get("/me").json_at("profile") == profile("galaxy ta wifi", [23, 0])
    expect bala.get("/me").json_at("profile") == profile("redmi hi jio")
    expect asha.put("/catalog", catalog).status() == 403
    expect studio().get("/me").status() == 404

    leave(asha)
    expect asha.get("/me").status() == 401
  })
}

test "a profile needs listed traits and real hours" with scenarios {
  with_server(() => {
    asha = enroll("asha", "redmi hi jio")
    for bad in [
      profile("nokia hi jio"),
      profile("redmi bn jio"),
      profile("redmi hi airtel"),
      profile("redmi jio hi"),
      profile("galaxy hi jio", []),
      profile("galaxy hi jio", [24]),
      profile("galaxy hi jio", [9, 9]),
    ] {
      expect try_to_enroll("bala", bad).status() == 400
      expect asha.put("/me/profile", bad).status() == 400
    }
  })
}

test "a contact is enrolled once, and a lost token is replaced" with scenarios {
  with_server(() => {
    asha = enroll("asha", "redmi hi jio")
    expect try_to_enroll("Asha", profile("galaxy ta wifi")).status() == 409
    expect studio().post("/tokens", `{"contact":"bala"}`).status() == 404

    asha_again = as_user("asha").with_login(studio().post("/tokens", `{"contact":"ASHA"}`))
    expect asha.get("/me").status() == 401
    expect asha_again.get("/me").text_at("contact") == "asha"
  })
}

test "new traits end an invitation, and are refused with a key" with scenarios {
  with_server(() => {
    (asha, bala, _) = invite_two()
    _ = accept(asha)
    expect asha.put("/me/profile", profile("galaxy hi jio")).status() == 409
    expect asha.put("/me/profile", profile("redmi hi jio", [20, 21])).status() == 204
    expect bala.put("/me/profile", profile("galaxy ta wifi", [21])).status() == 204
    expect seated() == "asha bala"
    expect bala.put("/me/profile", profile("galaxy hi wifi")).status() == 204
    expect seated() == "asha"
  })
}

test "an invitee who changes their traits and changes them back rests, and another is invited"
    with scenarios {
  with_server(() => {
    Cast { dev, .. } = play_first_build()
    gita = enroll("gita", "d hi jio")
    set_policy(`{"key_limit":6}`)
    expect invited_by_round() == "dev"
    describe(dev, "d hi jio", [20, 21])
    expect status(dev) == "invited"

    describe(dev, "a hi jio")
    expect status(dev) == "resting" and dev.get("/me").is_time_near("until", 48h)
    rest_end = dev.get("/me").text_at("until")
    describe(dev, "d hi jio")
    expect dev.get("/me").text_at("until") == rest_end
    expect invited_by_round() == "gita"

    give_up(gita)
    wait(47h)
    expect status(dev) == "resting"
    wait(2h)
    expect status(dev) == "invited"
  })
}
