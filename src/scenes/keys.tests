// Accepting, declining and giving back keys.
import tasks
import server/scenarios { day, move_clock, wait }
import ../main { with_server }
import ./cast { Cast, invite_three, play_first_build }
import ./helpers {
  accept, enroll, give_up, is_live, leave, report, run_round, seated, set_policy, status, studio,
  tested_count, try_to_report, try_to_run_round,
}

test "an invitation becomes one key, which works until it's given back" with scenarios {
  with_server(() => {
    Cast { asha, dev, .. } = invite_three()
    expect status(asha) == "invited" and status(dev) == "waiting"
    expect dev.post("/me/key", "").status() == 409

    key = accept(asha)
    expect accept(asha) == key and status(asha) == "testing"
    expect is_live(key) and not is_live("") and not is_live("0".repeat(60_000))
    expect not is_live(key[1..]) and not is_live(key[..31]) and not is_live("{key}0")
    testers = studio().get("/testers")
    expect testers.int_at("live_keys") == 1 and testers.int_at("open_invitations") == 2
    expect not testers.contains(key)

    give_up(asha)
    expect not is_live(key)
    expect asha.delete("/me/key").status() == 409
  })
}

test "an old key stays dead when its holder gets another, and leaving ends that one"
    with scenarios {
  with_server(() => {
    Cast { asha, bala, chitra, dev } = invite_three()
    (first_key, other_key) = (accept(asha), accept(bala))
    give_up(asha)
    leave(chitra)
    leave(dev)
    wait(day * 6)
    expect report(bala, 1) == 204
    wait(day * 6)
    expect report(bala, 1) == 204
    wait(day * 2 + 6m)
    second_key = accept(asha)
    expect is_live(second_key) and not is_live(first_key)

    leave(asha)
    expect not is_live(second_key) and is_live(other_key)
  })
}

test "someone who declines is replaced, and rests for two weeks" with scenarios {
  with_server(() => {
    Cast { asha, .. } = invite_three()
    give_up(asha)
    expect status(asha) == "resting" and asha.get("/me").is_time_near("until", day * 14)
    run_round()
    expect seated() == "bala chitra dev"

    move_clock(day * 14)
    expect status(asha) == "waiting"
  })
}

test "an active tester isn't dropped for someone more useful, or by a stricter policy"
    with scenarios {
  with_server(() => {
    _ = play_first_build()
    set_policy(`{"silence_days":1,"opponents":3}`)
    wait(day * 6)
    expect seated() == "asha bala chitra"
  })
}

test "rounds and answers at the same time never go over the limit, or drop a tester"
    with scenarios {
  with_server(() => {
    Cast { asha, bala, .. } = invite_three()
    _ = enroll("esha", "b hi jio")
    replies = simulate(only: [], () => tasks.map_index(5, at => match at {
      0 | 1 => asha.post("/me/key", "")
      2 => bala.delete("/me/key")
      else => try_to_run_round()
    }))

    expect replies.map(reply => reply.status()) == [200, 200, 204, 200, 200]
    key = replies[0].text_at("key")
    expect replies[1].text_at("key") == key and is_live(key)
    run_round()
    expect seated() == "asha chitra dev"
  })
}

test "whatever fails, a key that was given and a play that was reported are kept" with scenarios {
  with_server(() => {
    Cast { asha, bala, .. } = invite_three()
    _ = accept(bala)
    replies = simulate(() => tasks.map_index(3, at => match at {
      0 => asha.post("/me/key", "")
      1 => try_to_report(bala, 1)
      else => try_to_run_round()
    }))

    if replies[0].end is :status(200) { expect is_live(replies[0].text_at("key")) }
    if replies[1].end is :status(204) { expect tested_count() == 3 }

    // Whoever got no reply tries again.
    expect is_live(accept(asha)) and report(bala, 1) == 204
    expect tested_count() == 3 and seated() == "asha bala chitra"
  })
}
