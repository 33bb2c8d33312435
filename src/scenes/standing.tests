// Testers who are behind or failing, and who is invited for their pairs.
import tasks
import server/scenarios { TestClient, day, wait }
import ../main { with_server }
import ./cast { Cast, invite_two, play_first_build, start_two_testers }
import ./helpers {
  accept, enroll, failing_pairs, invited_by_round, is_live, publish, publish_for_phone, report,
  restart, run_round, seated, set_policy, stale_pairs, try_to_run_round,
}

test "a tester who doesn't update keeps their key, and another is invited for their pairs"
    with scenarios {
  with_server(() => {
    (asha, bala, _) = invite_two()
    _ = (accept(asha), accept(bala))
    set_policy(`{"key_limit":3}`)
    publish(2)
    wait(71h)
    expect report(asha, 1) == 204
    run_round()
    expect seated() == "asha bala"

    wait(1h)
    expect report(asha, 1) == 204
    run_round()
    expect seated() == "asha bala chitra"
  })
}

test "with a build every day, a tester who never updates still falls behind" with scenarios {
  with_server(() => {
    (asha, bala, _) = invite_two()
    _ = (accept(asha), accept(bala))
    set_policy(`{"key_limit":3}`)
    for number in 2..=4 {
      expect seated() == "asha bala"
      publish(number)
      wait(day)
      expect report(asha, 1) == 204
      run_round()
    }

    expect seated() == "asha bala chitra"
  })
}

// Publishes this build. An hour later, the tester reports playing the one before it.
fn play_one_behind(tester: TestClient, newest: Int) {
  publish(newest)
  wait(1h)
  expect seated() == "asha bala"
  expect report(tester, newest - 1) == 204
}

test "another is invited for the pairs of a tester who is always one build behind" with scenarios {
  with_server(() => {
    (asha, _, _) = start_two_testers()
    key = accept(asha)
    restarts = each(false, true)
    for newest in 2..=4 {
      play_one_behind(asha, newest)
      wait(1h)
      if restarts and newest == 4 { restart() }

      wait(22h)
    }

    play_one_behind(asha, 5)
    expect invited_by_round() == "chitra" and is_live(key)
  })
}

test "a tester who reports the newest build has 72 hours again" with scenarios {
  with_server(() => {
    (asha, _, _) = start_two_testers()
    for newest in 2..=4 {
      play_one_behind(asha, newest)
      if newest == 4 { expect report(asha, 4) == 204 }
      wait(23h)
    }

    play_one_behind(asha, 5)
    run_round()
    expect seated() == "asha bala"
  })
}

// Asha can't play build 1, and nor can Chitra, who is invited for a second opinion. Returns Asha.
fn fail_twice() -> TestClient {
  (asha, _, chitra) = start_two_testers()
  key = accept(asha)
  expect report(asha, 1, "could_not_play") == 204
  expect invited_by_round() == "chitra"
  expect invited_by_round() == "nobody" and is_live(key)
  expect failing_pairs() == "redmi+hi 1/2, redmi+jio 1/2, hi+jio 1/2"

  _ = accept(chitra)
  expect report(chitra, 1, "could_not_play") == 204
  asha
}

test "one tester who can't play gets a second opinion, and two get no third" with scenarios {
  with_server(() => {
    _ = fail_twice()
    expect invited_by_round() == "nobody" and seated() == "asha bala chitra"
    expect failing_pairs() == "redmi+hi 2/2, redmi+jio 2/2, hi+jio 2/2"
  })
}

test "a pair that failed twice on one phone is tried once on another" with scenarios {
  with_server(() => {
    _ = fail_twice()
    _ = (enroll("esha", "galaxy hi wifi"), enroll("farah", "galaxy ta jio"))
    expect invited_by_round() == "esha farah"

    (gita, _) = (enroll("gita", "galaxy hi jio"), enroll("hari", "galaxy hi jio"))
    expect invited_by_round() == "gita"
    _ = accept(gita)
    expect report(gita, 1, "could_not_play") == 204
    expect invited_by_round() == "nobody"
    expect failing_pairs()
      == "redmi+hi 2/2, galaxy+hi 1/2, redmi+jio 2/2, galaxy+jio 1/2, hi+jio 3/3"
  })
}

test "a tester who is behind no longer counts as failing" with scenarios {
  with_server(() => {
    asha = fail_twice()
    publish(2)
    wait(72h)
    expect report(asha, 1, "could_not_play") == 204
    expect invited_by_round() == "dev"
    expect failing_pairs() == "redmi+hi 1/3, redmi+jio 1/3, hi+jio 1/3"
  })
}

test "another is invited for the pairs of a tester who falls back to the previous build"
    with scenarios {
  with_server(() => {
    Cast { asha, .. } = play_first_build()
    _ = enroll("gita", "a hi jio")
    publish_for_phone(2, "a")
    expect report(asha, 2, "could_not_play") == 204 and report(asha, 1) == 204

    restart()
    expect stale_pairs() == "a+hi a+jio" and failing_pairs() == "a+hi 1/1, a+jio 1/1"
    set_policy(`{"key_limit":6}`)
    expect invited_by_round() == "dev gita"

    expect report(asha, 2) == 204
    publish_for_phone(3, "a")
    expect stale_pairs() == "a+hi a+jio" and failing_pairs() == ""
  })
}

test "failures and rounds at the same time get one second opinion each" with scenarios {
  with_server(() => {
    (asha, bala, _) = start_two_testers()
    _ = (enroll("esha", "galaxy ta wifi"), enroll("farah", "galaxy ta wifi"))
    publish(2)
    statuses = simulate(only: [], () => tasks.map_index(4, at => match at {
      0 => report(asha, 2, "could_not_play")
      1 => report(bala, 2, "could_not_play")
      else => try_to_run_round().status()
    }))

    expect statuses == [204, 204, 200, 200]
    run_round()
    expect seated() == "asha bala chitra esha"
  })
}
