// When keys and invitations run out, even with no build or a wrong clock.
import json
import server/scenarios { day, move_clock, wait }
import ../main { with_server }
import ./cast { Cast, invite_three, play_first_build }
import ./helpers {
  accept, invited_by_round, is_live, publish, recall, refusal, report, report_daily, restart,
  seated, set_policy, status, try_to_report,
}

test "an unanswered invitation goes to someone else after 48 hours" with scenarios {
  with_server(() => {
    Cast { asha, bala, chitra, .. } = invite_three()
    wait(47h)
    _ = (accept(bala), accept(chitra))
    expect seated() == "asha bala chitra"

    wait(66m)
    expect seated() == "bala chitra dev" and status(asha) == "resting"
    expect asha.post("/me/key", "").status() == 409
  })
}

test "an invitation is open for as long as the studio says" with scenarios {
  with_server(() => {
    hours = each(2, 100)
    set_policy(json.object().put("invitation_hours", hours).finish())
    Cast { asha, .. } = invite_three()
    wait(1h * hours - 1m)
    expect status(asha) == "invited"

    wait(7m)
    expect status(asha) == "resting"
  })
}

test "a silent tester's key is reclaimed, and an active one's isn't" with scenarios {
  with_server(() => {
    Cast { asha, bala, chitra, .. } = invite_three()
    (silent_key, active_key, _) = (accept(asha), accept(bala), accept(chitra))
    wait(day * 6)
    expect report(bala, 1, "could_not_play") == 204 and report(chitra, 1) == 204
    expect accept(asha) == silent_key  // Accepting again isn't a report.
    wait(23h)
    expect is_live(silent_key)

    wait(66m)
    expect not is_live(silent_key) and is_live(active_key)
    expect report(asha, 1) == 409
    expect seated() == "bala chitra dev"
  })
}

test "a new key lasts as long as the studio says" with scenarios {
  with_server(() => {
    days = each(1, 9)
    set_policy(json.object().put("silence_days", days).finish())
    Cast { asha, .. } = invite_three()
    key = accept(asha)
    wait(day * days - 1m)
    expect is_live(key)

    wait(7m)
    expect not is_live(key)
  })
}

test "nobody loses a key while there's no build, and the next gives everyone their full time"
    with scenarios {
  with_server(() => {
    Cast { asha, bala, chitra, dev } = play_first_build()
    keys = [asha, bala, chitra].map(accept)
    set_policy(`{"key_limit":4}`)
    expect invited_by_round() == "dev"
    recall(1)
    wait(day * 8)
    expect status(dev) == "resting" and keys.all(is_live)
    expect refusal(try_to_report(asha, 1)) == "400 unknown_build"

    publish(1)
    expect [asha, bala, chitra].all(it => it.get("/me").is_time_near("until", day * 7))
    report_daily([asha, bala], days: 7)
    wait(1h)
    expect is_live(keys[0]) and is_live(keys[1]) and status(chitra) == "resting"
  })
}

test "unused seats are still reclaimed after a clock that was a year wrong is put right"
    with scenarios {
  with_server(() => {
    Cast { asha, bala, .. } = invite_three()
    key = accept(asha)
    wrong_by = each(365, -365)
    move_clock(day * wrong_by)
    wait(11m)
    move_clock(day * -wrong_by)
    wait(47h)
    expect is_live(key) and status(bala) == "invited"

    wait(2h)
    expect status(bala) == "resting"
    wait(day * 5)
    expect not is_live(key)
  })
}

test "a tester who accepts or reports while the clock is briefly behind keeps their key"
    with scenarios {
  with_server(() => {
    Cast { asha, bala, .. } = invite_three()
    reporters_key = accept(asha)
    wait(6m)
    restart(after: day * -365)
    wait(30s)
    expect report(asha, 1) == 204
    new_key = accept(bala)
    move_clock(day * 365)
    wait(day * 6)
    expect is_live(reporters_key) and is_live(new_key)
  })
}
