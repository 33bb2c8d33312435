// Asking finished testers to hand their keys back, and their answers.
import tasks
import server/scenarios { TestClient, day, move_clock, wait }
import ../main { with_server }
import ./cast { Cast, ask_asha_and_bala, report_as_stalled, stall_coverage }
import ./helpers {
  accept, catalog_json, describe, enroll, finished, give_up, hand_back, invited_by_round, is_live,
  next_round, open_requests, publish_for_phone, refuse, report, restart, run_round, seated,
  set_catalog, set_policy, status, studio, tested_count, try_to_run_round,
}

// She enrolls before the cast, so she would win a tie. But nobody shares her hour until she moves.
fn enroll_gita_early() -> TestClient { enroll("gita", "a hi jio", [5]) }

test "the shortfall counts the seats that are wanted, less any that are free" with scenarios {
  with_server(() => {
    (_, esha, farah) = stall_coverage()
    expect next_round() == "invited nobody, asked asha bala, short 2"
    set_policy(`{"is_paused":true}`)
    expect next_round() == "invited nobody, asked nobody, short 0"

    describe(esha, "e hi jio", [5])
    describe(farah, "f hi jio", [5])
    set_policy(`{"is_paused":false,"key_limit":5}`)
    expect next_round() == "invited nobody, asked asha, short 1"
    set_policy(`{"key_limit":7}`)
    expect next_round() == "invited esha farah, asked nobody, short 0"
  })
}

test "a tester is finished while none of their pairs is listed as uncovered" with scenarios {
  with_server(() => {
    (Cast { asha, .. }, _, _) = stall_coverage()
    expect finished() == "asha bala chitra"
    expect not asha.get("/me").contains("finished")

    publish_for_phone(2, "a")
    expect finished() == "bala chitra"
    set_catalog(catalog_json(phones: "a b c e f g h"))
    expect finished() == "bala chitra dev"
  })
}

test "someone who is invited as an opponent isn't finished until they report" with scenarios {
  with_server(() => {
    gita = enroll_gita_early()
    (Cast { bala, chitra, dev, .. }, esha, farah) = stall_coverage()
    describe(gita, "a hi jio")
    for tester in [bala, chitra, dev] {
      expect tester.delete("/me/key").status() == 204 and status(tester) == "resting"
    }

    describe(esha, "e hi jio", [5])
    describe(farah, "f hi jio", [6])
    expect next_round() == "invited gita, asked nobody, short 0"
    expect finished() == "asha"
    _ = accept(gita)
    expect finished() == "asha"
    expect report(gita, 1) == 204
    expect finished() == "gita asha"
    expect next_round() == "invited nobody, asked nobody, short 0"
  })
}

test "finished testers are asked once, and a restart keeps their deadlines" with scenarios {
  with_server(() => {
    Cast { asha, bala, chitra, .. } = ask_asha_and_bala()
    listed = studio().get("/testers")
    for at, tester in [asha, bala] {
      expect tester.get("/me").is_time_near("hand_back_by", 48h) and status(tester) == "testing"
      expect tester.get("/me").text_at("hand_back_by")
        == listed.text_at("testers.{at}.hand_back_by")
    }

    expect not chitra.get("/me").contains("hand_back_by")
    expect not listed.json_at("testers.2").contains("hand_back_by")

    restart()
    expect try_to_run_round().body == `{"withdrawn":[],"invited":[],"asked":[],"shortfall":2}`
    expect studio().get("/testers").body == listed.body
  })
}

test "a request is cancelled by a new build, a pause or a lower limit" with scenarios {
  with_server(() => {
    Cast { asha, .. } = ask_asha_and_bala()
    publish_for_phone(2, "a")
    expect next_round() == "invited nobody, asked chitra, short 2"
    expect open_requests() == "bala chitra"
    expect report(asha, 2) == 204
    expect next_round() == "invited nobody, asked nobody, short 2"
    expect open_requests() == "bala chitra"

    set_policy(`{"is_paused":true}`)
    expect next_round() == "invited nobody, asked nobody, short 0"
    expect open_requests() == "nobody"
    set_policy(`{"is_paused":false}`)
    expect next_round() == "invited nobody, asked asha bala, short 2"

    expect studio().get("/policy").int_at("handback_limit") == 100
    set_policy(`{"handback_limit":1}`)
    expect next_round() == "invited nobody, asked nobody, short 2"
    expect open_requests() == "asha"
    for (limit, expected) in [(5_001, 400), (-1, 400), (5_000, 200), (0, 200)] {
      expect studio().patch("/policy", "\{\"handback_limit\":{limit}}").status() == expected
    }
  })
}

test "nobody is asked whom others need as an opponent" with scenarios {
  with_server(() => {
    (Cast { asha, dev, .. }, _, _) = stall_coverage()
    describe(asha, "a hi jio", [3, 20])
    describe(dev, "d hi jio", [3, 20])
    expect next_round() == "invited nobody, asked bala chitra, short 2"

    describe(asha, "a hi jio")
    _ = enroll("indu", "g hi jio")
    expect next_round() == "invited nobody, asked nobody, short 3"
    expect open_requests() == "bala chitra"
  })
}

fn expect_not_asked(volunteer: TestClient) {
  before = volunteer.get("/me").body
  for reply in [volunteer.post("/me/handback", ""), volunteer.delete("/me/handback")] {
    expect reply.status() == 409 and reply.text_at("error") == "not_asked"
  }

  expect volunteer.get("/me").body == before
}

test "a tester who is asked hands back by either route, and someone else is invited"
    with scenarios {
  with_server(() => {
    Cast { asha, bala, chitra, .. } = ask_asha_and_bala()
    gita = enroll("gita", "a hi jio")
    (ashas_key, balas_key, chitras_key) = (accept(asha), accept(bala), accept(chitra))
    expect_not_asked(chitra)
    expect_not_asked(gita)
    expect is_live(chitras_key)

    hand_back(asha)
    expect not is_live(ashas_key) and status(asha) == "waiting" and tested_count() == 7
    expect_not_asked(asha)
    expect next_round() == "invited esha, asked nobody, short 1"

    give_up(bala)
    expect not is_live(balas_key) and status(bala) == "waiting"
    expect next_round() == "invited farah, asked nobody, short 0"
  })
}

test "a key that's handed back can seat two who need each other" with scenarios {
  with_server(() => {
    (Cast { asha, .. }, esha, farah) = stall_coverage()
    describe(esha, "e hi jio", [5])
    describe(farah, "f hi jio", [5])
    set_policy(`{"key_limit":5}`)
    expect next_round() == "invited nobody, asked asha, short 1"
    hand_back(asha)
    expect next_round() == "invited esha farah, asked nobody, short 0"
  })
}

test "someone who handed back wins a tie, until they're next invited" with scenarios {
  with_server(() => {
    gita = enroll_gita_early()
    Cast { bala, .. } = ask_asha_and_bala()
    hand_back(bala)
    describe(gita, "g hi jio")
    publish_for_phone(2, "b")
    expect next_round() == "invited bala, asked chitra, short 3"

    set_policy(`{"invitation_hours":1,"is_paused":true}`)
    describe(bala, "h hi jio")
    wait(1h)
    expect status(bala) == "waiting"
    set_policy(`{"is_paused":false}`)
    expect invited_by_round() == "gita"
  })
}

test "a tester who refuses or doesn't answer keeps their key, and is spared for 14 days"
    with scenarios {
  with_server(() => {
    cast = ask_asha_and_bala()
    keys = [cast.asha, cast.bala, cast.chitra, cast.dev].map(accept)
    until = cast.bala.get("/me").text_at("until")
    refuse(cast.bala)
    expect cast.bala.get("/me").text_at("until") == until
    expect_not_asked(cast.bala)
    expect next_round() == "invited nobody, asked chitra, short 2"

    for days in 1..=14 {
      wait(day - 1m)
      expect open_requests() == if days <= 2 { "asha chitra" } else { "nobody" }
      wait(1m)
      report_as_stalled(cast)
      run_round()
      expect open_requests() == match days {
        1 => "asha chitra"
        14 => "bala"
        else => "nobody"
      }
    }

    expect keys.all(is_live)
  })
}

test "an outage doesn't move a request's deadline, which can be answered until a round ends it"
    with scenarios {
  with_server(() => {
    Cast { asha, bala, .. } = ask_asha_and_bala()
    deadline = asha.get("/me").text_at("hand_back_by")
    set_policy(`{"invitation_hours":100}`)
    move_clock(7h)
    run_round()
    expect asha.get("/me").text_at("hand_back_by") == deadline

    move_clock(42h)
    if each(true, false) { hand_back(asha) } else { refuse(asha) }
    expect open_requests() == "bala"
    run_round()
    expect_not_asked(bala)
    expect status(bala) == "testing"
  })
}

test "answers and rounds at the same time take each answer once, and only its giver's key"
    with scenarios {
  with_server(() => {
    Cast { asha, bala, chitra, .. } = ask_asha_and_bala()
    (ashas_key, balas_key, chitras_key) = (accept(asha), accept(bala), accept(chitra))
    statuses = simulate(only: [], () => tasks.map_index(5, at => match at {
      0 => asha.post("/me/handback", "").status()
      1 => asha.delete("/me/handback").status()
      2 => bala.delete("/me/handback").status()
      else => try_to_run_round().status()
    }))

    has_handed_back = statuses[0] == 204
    expect statuses[..2].sorted() == [204, 409] and statuses[2..] == [204, 200, 200]
    expect is_live(ashas_key) != has_handed_back and is_live(balas_key) and is_live(chitras_key)
    run_round()
    expect seated() == if has_handed_back { "bala chitra dev esha" } else { "asha bala chitra dev" }
    expect open_requests() == "chitra"
  })
}

test "whatever fails, an answer that was taken is kept" with scenarios {
  with_server(() => {
    Cast { asha, bala, .. } = ask_asha_and_bala()
    (ashas_key, balas_key) = (accept(asha), accept(bala))
    replies = simulate(() => tasks.map_index(3, at => match at {
      0 => asha.post("/me/handback", "")
      1 => bala.delete("/me/handback")
      else => try_to_run_round()
    }))

    run_round()
    if replies[0].end is :status(204) { expect not is_live(ashas_key) }
    if replies[1].end is :status(204) { expect_not_asked(bala) }
    expect status(asha) == if is_live(ashas_key) { "testing" } else { "waiting" }
    expect is_live(balas_key)
  })
}
