// Testers who are behind or failing, and who is invited for their pairs.
import tasks
import server/scenarios { TestClient, day, wait }
import ../main { with_server }
import ./cast { Cast, play_first_build, wait_behind_asha }
import ./helpers {
  accept, add_ta_and_wifi, enroll, failing_pairs, give_up, invited_by_round, is_live, publish,
  publish_for_phone, report, restart, run_round, seated, set_policy, stale_pairs, try_to_run_round,
}

test "a tester who doesn't update keeps their key, and another is invited for their pairs"
    with scenarios {
  with_server(() => {
    (Cast { asha, .. }, _) = wait_behind_asha()
    publish(2)
    wait(71h)
    expect report(asha, 1) == 204
    run_round()
    expect seated() == "asha bala chitra"

    wait(1h)
    expect report(asha, 1) == 204
    run_round()
    expect seated() == "asha bala chitra gita"
  })
}

test "with a build every day, a tester who never updates still falls behind" with scenarios {
  with_server(() => {
    (Cast { asha, .. }, _) = wait_behind_asha()
    for number in 2..=4 {
      expect seated() == "asha bala chitra"
      publish(number)
      wait(day)
      expect report(asha, 1) == 204
      run_round()
    }

    expect seated() == "asha bala chitra gita"
  })
}

// Publishes this build. An hour later, the tester reports playing the one before it.
fn play_one_behind(tester: TestClient, newest: Int) {
  publish(newest)
  wait(1h)
  expect seated() == "asha bala chitra"
  expect report(tester, newest - 1) == 204
}

test "another is invited for the pairs of a tester who is always one build behind" with scenarios {
  with_server(() => {
    (Cast { asha, .. }, _) = wait_behind_asha()
    key = accept(asha)
    restarts = each(false, true)
    for newest in 2..=4 {
      play_one_behind(asha, newest)
      wait(1h)
      if restarts and newest == 4 { restart() }

      wait(22h)
    }

    play_one_behind(asha, 5)
    expect invited_by_round() == "gita" and is_live(key)
  })
}

test "a tester who reports the newest build has 72 hours again" with scenarios {
  with_server(() => {
    (Cast { asha, .. }, _) = wait_behind_asha()
    for newest in 2..=4 {
      play_one_behind(asha, newest)
      if newest == 4 { expect report(asha, 4) == 204 }
      wait(23h)
    }

    play_one_behind(asha, 5)
    run_round()
    expect seated() == "asha bala chitra"
  })
}

// Asha can't play build 1, and nor can Gita, who is invited for a second opinion.
fn fail_twice() -> Cast {
  (cast, gita) = wait_behind_asha()
  key = accept(cast.asha)
  expect report(cast.asha, 1, "could_not_play") == 204
  expect invited_by_round() == "gita"
  expect invited_by_round() == "nobody" and is_live(key)
  expect failing_pairs() == "a+hi 1/2, a+jio 1/2"

  _ = accept(gita)
  expect report(gita, 1, "could_not_play") == 204
  cast
}

test "one tester who can't play gets a second opinion, and two get no third" with scenarios {
  with_server(() => {
    _ = fail_twice()
    expect invited_by_round() == "nobody" and seated() == "asha bala chitra gita"
    expect failing_pairs() == "a+hi 2/2, a+jio 2/2"
  })
}

test "a pair that failed twice on one phone is tried once on another" with scenarios {
  with_server(() => {
    // After this, hi+jio is stale, and only the two who failed on phone a have it.
    Cast { bala, chitra, .. } = fail_twice()
    give_up(bala)
    give_up(chitra)
    publish(2)
    expect invited_by_round() == "nobody"

    add_ta_and_wifi()
    _ = (enroll("esha", "b hi wifi"), enroll("farah", "b ta jio"))
    expect invited_by_round() == "esha farah"

    (indu, _) = (enroll("indu", "b hi jio"), enroll("jaya", "b hi jio"))
    expect invited_by_round() == "indu"
    _ = accept(indu)
    expect report(indu, 2, "could_not_play") == 204
    expect invited_by_round() == "nobody"
    expect failing_pairs() == "a+hi 2/2, b+hi 1/2, a+jio 2/2, b+jio 1/2, hi+jio 3/3"
  })
}

test "a tester who is behind no longer counts as failing" with scenarios {
  with_server(() => {
    Cast { asha, .. } = fail_twice()
    publish(2)
    wait(72h)
    expect report(asha, 1, "could_not_play") == 204
    expect invited_by_round() == "hari"
    expect failing_pairs() == "a+hi 1/3, a+jio 1/3, hi+jio 1/5"
  })
}

test "another is invited for the pairs of a tester who falls back to the previous build"
    with scenarios {
  with_server(() => {
    Cast { asha, .. } = play_first_build()
    _ = enroll("gita", "a hi jio")
    publish_for_phone(2, "a")
    expect report(asha, 2, "could_not_play") == 204 and report(asha, 1) == 204

    restart()
    expect stale_pairs() == "a+hi a+jio" and failing_pairs() == "a+hi 1/1, a+jio 1/1"
    set_policy(`{"key_limit":6}`)
    expect invited_by_round() == "dev gita"

    expect report(asha, 2) == 204
    publish_for_phone(3, "a")
    expect stale_pairs() == "a+hi a+jio" and failing_pairs() == ""
  })
}

test "failures and rounds at the same time get one second opinion each" with scenarios {
  with_server(() => {
    (Cast { asha, bala, .. }, _) = wait_behind_asha()
    _ = (enroll("esha", "b hi jio"), enroll("farah", "b hi jio"))
    publish(2)
    statuses = simulate(only: [], () => tasks.map_index(4, at => match at {
      0 => report(asha, 2, "could_not_play")
      1 => report(bala, 2, "could_not_play")
      else => try_to_run_round().status()
    }))

    expect statuses == [204, 204, 200, 200]
    run_round()
    expect seated() == "asha bala chitra gita esha"
  })
}
