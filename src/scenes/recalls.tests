// Recalling a build.
import tasks
import server/scenarios { anonymous, wait }
import ../main { with_server }
import ./cast { Cast, enroll_cast, play_first_build }
import ./helpers {
  accept, describe, enroll, failing_pairs, finished, give_up, hand_back, invited_by_round, is_live,
  listed_testers, next_round, open_requests, publish, publish_for_phone, recall, refusal, report,
  restart, run_round, seated, set_policy, stale_pairs, status, studio, tested_count, try_to_publish,
  try_to_report, try_to_run_round, uncovered,
}

test "recalling a mistyped build brings its coverage back, and frees lower numbers" with scenarios {
  with_server(() => {
    Cast { asha, .. } = play_first_build()
    before = studio().get("/coverage").body
    publish(200)
    expect tested_count() == 0 and uncovered().count(gap => gap.is_stale) == 7
    expect refusal(try_to_publish(2)) == "409 not_newer"
    recall(200)

    restart()
    expect tested_count() == 7 and stale_pairs() == "" and studio().get("/coverage").body == before
    expect asha.get("/me").int_at("newest_build") == 1
    expect refusal(try_to_report(asha, 200)) == "400 unknown_build"
    publish_for_phone(2, "a")
    expect tested_count() == 5
  })
}

test "a recalled number can be published again with other changes" with scenarios {
  with_server(() => {
    _ = play_first_build()
    publish_for_phone(2, "b")
    recall(2)
    publish_for_phone(2, "a")
    expect tested_count() == 5 and stale_pairs() == "a+hi a+jio"
  })
}

test "a recall that's repeated under its idempotency key spares the build that now has its number"
    with scenarios {
  with_server(() => {
    Cast { asha, .. } = play_first_build()
    keyed = studio().with_header("idempotency-key", "the-recall-of-build-2")
    publish(2)
    expect keyed.delete("/builds/2").status() == 204
    publish_for_phone(2, "a")
    restart()

    expect keyed.delete("/builds/2").status() == 204
    expect asha.get("/me").int_at("newest_build") == 2 and tested_count() == 5
    recall(2)
    expect asha.get("/me").int_at("newest_build") == 1 and tested_count() == 7
  })
}

test "builds are recalled newest first, and only by the studio" with scenarios {
  with_server(() => {
    Cast { asha, .. } = play_first_build()
    publish_for_phone(2, "a")
    publish_for_phone(3, "b")
    expect refusal(studio().delete("/builds/2")) == "409 not_newest"
    for unknown in ["4", "0", "-3", "99999999999999999999", "newest"] {
      expect refusal(studio().delete("/builds/{unknown}")) == "404 unknown_build"
    }

    expect asha.delete("/builds/3").status() == 403
    expect anonymous().delete("/builds/3").status() == 401
    expect tested_count() == 3

    recall(3)
    expect tested_count() == 5
    expect refusal(studio().delete("/builds/3")) == "404 unknown_build"
    recall(2)
    expect tested_count() == 7
  })
}

test "once the only build is recalled, nobody is invited until there's another" with scenarios {
  with_server(() => {
    Cast { asha, .. } = enroll_cast()
    publish(1)
    recall(1)
    expect invited_by_round() == "nobody" and not asha.get("/me").contains("newest_build")
    publish(1)
    expect invited_by_round() == "asha bala chitra"
  })
}

test "plays of a recalled build cover no later one, and earlier plays still count" with scenarios {
  with_server(() => {
    Cast { asha, bala, .. } = play_first_build()
    before = studio().get("/coverage").body
    publish(200)
    expect report(asha, 200) == 204 and report(bala, 200) == 204 and tested_count() == 5

    restart()
    recall(200)
    expect studio().get("/coverage").body == before
    publish_for_phone(each(2, 200), "a")
    expect stale_pairs() == "a+hi a+jio"
  })
}

test "a play that was reported late counts once the build after it is recalled" with scenarios {
  with_server(() => {
    Cast { asha, .. } = play_first_build()
    for number in [2, 3] { publish_for_phone(number, "a") }

    expect report(asha, 3) == 204 and report(asha, 2) == 204
    for number in [3, 2] {
      recall(number)
      expect tested_count() == 7
    }

    recall(1)
    publish(1)
    expect tested_count() == 0 and stale_pairs() == ""
  })
}

test "an invitation outlasts the recall of the build that it was for" with scenarios {
  with_server(() => {
    Cast { chitra, dev, .. } = play_first_build()
    give_up(chitra)
    describe(dev, "c hi jio")
    expect invited_by_round() == "nobody"
    publish_for_phone(2, "c")
    expect invited_by_round() == "dev"
    deadline = dev.get("/me").text_at("until")

    recall(2)
    run_round()
    expect status(dev) == "invited" and dev.get("/me").text_at("until") == deadline
    expect is_live(accept(dev))
  })
}

test "a recall leaves testers finished, and the next round asks again" with scenarios {
  with_server(() => {
    Cast { asha, bala, chitra, .. } = play_first_build()
    testers = [asha, bala, chitra]
    before = testers.map(it => it.get("/me").body)
    expect next_round() == "invited nobody, asked asha, short 1"
    publish(2)
    run_round()
    expect open_requests() == "nobody"

    recall(2)
    expect finished() == "asha bala chitra" and open_requests() == "nobody"
    expect testers.map(it => it.get("/me").body) == before
    expect next_round() == "invited nobody, asked asha, short 1"
  })
}

test "a recall keeps open requests, and reports of the build that's recalled" with scenarios {
  with_server(() => {
    Cast { asha, bala, .. } = play_first_build()
    publish_for_phone(2, "b")
    expect report(asha, 2) == 204 and report(bala, 2, "could_not_play") == 204
    expect next_round() == "invited nobody, asked asha, short 1"
    before = listed_testers().map(it => (it.until, it.hand_back_by, it.last_report))

    recall(2)
    expect listed_testers().map(it => (it.until, it.hand_back_by, it.last_report)) == before
    publish_for_phone(2, "b")
    expect failing_pairs() == "b+hi 1/1, b+jio 1/1"
    hand_back(asha)
  })
}

test "a tester whose last report is of the build that's newest again isn't behind" with scenarios {
  with_server(() => {
    Cast { asha, .. } = play_first_build()
    _ = enroll("gita", "a hi jio")
    publish_for_phone(2, "a")
    wait(72h)
    expect report(asha, 1) == 204

    is_recalled = each(true, false)
    if is_recalled {
      recall(2)
      publish_for_phone(2, "a")
    }

    set_policy(`{"key_limit":5}`)
    expect invited_by_round() == if is_recalled { "dev" } else { "dev gita" }
  })
}

test "recalling the build that a tester couldn't play leaves only their last report"
    with scenarios {
  with_server(() => {
    Cast { asha, .. } = play_first_build()
    for number in [2, 3] { publish_for_phone(number, "a") }

    expect report(asha, 3, "could_not_play") == 204 and report(asha, 2) == 204
    expect failing_pairs() == "a+hi 1/1, a+jio 1/1"
    recall(3)
    publish_for_phone(3, "a")
    expect stale_pairs() == "a+hi a+jio" and failing_pairs() == ""

    expect report(asha, 3, "could_not_play") == 204
    recall(3)
    publish_for_phone(3, "a")
    expect failing_pairs() == "a+hi 1/1, a+jio 1/1"
    expect report(asha, 2) == 204
    expect stale_pairs() == "a+hi a+jio" and failing_pairs() == ""
  })
}

test "recalling the highest build that a tester couldn't play forgets their earlier failures too"
    with scenarios {
  with_server(() => {
    Cast { asha, .. } = play_first_build()
    for number in [2, 3] { publish_for_phone(number, "a") }

    for number in [2, 3] { expect report(asha, number, "could_not_play") == 204 }

    expect report(asha, 1) == 204 and failing_pairs() == "a+hi 1/1, a+jio 1/1"
    recall(3)
    expect stale_pairs() == "a+hi a+jio" and failing_pairs() == ""

    expect report(asha, 2, "could_not_play") == 204 and report(asha, 1) == 204
    expect failing_pairs() == "a+hi 1/1, a+jio 1/1"
  })
}

test "recalls, a report and a round at the same time recall one build, and leave no play of it"
    with scenarios {
  with_server(() => {
    Cast { asha, .. } = play_first_build()
    before = studio().get("/coverage").body
    publish(2)
    statuses = simulate(only: [], () => tasks.map_index(4, at => match at {
      0 => report(asha, 2)
      1 => try_to_run_round().status()
      else => studio().delete("/builds/2").status()
    }))

    was_in_time = studio().get("/testers").int_at("testers.0.last_report.build") == 2
    expect statuses[0] == if was_in_time { 204 } else { 400 }
    expect statuses[1] == 200 and statuses[2..].sorted() == [204, 404]
    expect studio().get("/coverage").body == before and seated() == "asha bala chitra"
    publish(2)
    expect tested_count() == 0
  })
}

test "whatever fails, a build is recalled with its plays or not at all" with scenarios {
  with_server(() => {
    Cast { asha, bala, chitra, .. } = play_first_build()
    keys = [asha, bala, chitra].map(accept)
    publish(2)
    expect report(asha, 2) == 204
    reply = simulate(() => studio().delete("/builds/2"))

    is_recalled = asha.get("/me").int_at("newest_build") == 1
    if reply.end is :status(204) { expect is_recalled }
    expect tested_count() == if is_recalled { 7 } else { 3 }

    // Trying again never takes the build before it.
    expect studio().delete("/builds/2").status() == if is_recalled { 404 } else { 204 }
    publish_for_phone(2, "a")
    expect tested_count() == 5 and keys.all(is_live)
  })
}
