// Accepting, declining and giving back keys.
import tasks
import server/scenarios { day, move_clock, wait }
import ../main { with_server }
import ./cast { invite_two }
import ./helpers {
  accept, enroll, give_up, is_live, leave, report, run_round, seated, set_policy, status, studio,
  tested_count, try_to_report, try_to_run_round,
}

test "an invitation becomes one key, which works until it's given back" with scenarios {
  with_server(() => {
    (asha, _, chitra) = invite_two()
    expect status(asha) == "invited" and status(chitra) == "waiting"
    expect chitra.post("/me/key", "").status() == 409

    key = accept(asha)
    expect accept(asha) == key and status(asha) == "testing"
    expect is_live(key) and not is_live("") and not is_live("0".repeat(60_000))
    expect not is_live(key[1..]) and not is_live(key[..31]) and not is_live("{key}0")
    testers = studio().get("/testers")
    expect testers.int_at("live_keys") == 1 and testers.int_at("open_invitations") == 1
    expect not testers.contains(key)

    give_up(asha)
    expect not is_live(key)
    expect asha.delete("/me/key").status() == 409
  })
}

test "an old key stays dead when its holder gets another, and leaving ends that one"
    with scenarios {
  with_server(() => {
    (asha, bala, chitra) = invite_two()
    (first_key, other_key) = (accept(asha), accept(bala))
    expect asha.delete("/me/key").status() == 204 and chitra.delete("/me").status() == 204
    wait(day * 6)
    expect report(bala, 1) == 204
    wait(day * 6)
    expect report(bala, 1) == 204
    wait(day * 2 + 6m)
    second_key = accept(asha)
    expect is_live(second_key) and not is_live(first_key)

    leave(asha)
    expect not is_live(second_key) and is_live(other_key)
  })
}

test "someone who declines is replaced, and rests for two weeks" with scenarios {
  with_server(() => {
    (asha, _, _) = invite_two()
    give_up(asha)
    expect status(asha) == "resting" and asha.get("/me").is_time_near("until", day * 14)
    run_round()
    expect seated() == "bala chitra"

    move_clock(day * 14)
    expect status(asha) == "waiting"
  })
}

test "an active tester isn't dropped for someone more useful, or by a stricter policy"
    with scenarios {
  with_server(() => {
    (asha, bala, _) = invite_two()
    _ = (accept(asha), accept(bala))
    expect report(asha, 1) == 204 and report(bala, 1) == 204
    _ = enroll("dev", "redmi ta jio")
    set_policy(`{"silence_days":1,"opponents":3}`)
    wait(day * 6)
    expect seated() == "asha bala"
  })
}

test "rounds and answers at the same time never go over the limit, or drop a tester"
    with scenarios {
  with_server(() => {
    (asha, bala, _) = invite_two()
    _ = enroll("dev", "galaxy hi wifi")
    replies = simulate(only: [], () => tasks.map_index(5, at => match at {
      0 | 1 => asha.post("/me/key", "")
      2 => bala.delete("/me/key")
      else => try_to_run_round()
    }))

    expect replies.map(reply => reply.status()) == [200, 200, 204, 200, 200]
    key = replies[0].text_at("key")
    expect replies[1].text_at("key") == key and is_live(key)
    run_round()
    expect seated() == "asha dev"
  })
}

test "whatever fails, a key that was given and a play that was reported are kept" with scenarios {
  with_server(() => {
    (asha, bala, _) = invite_two()
    _ = accept(bala)
    replies = simulate(() => tasks.map_index(3, at => match at {
      0 => asha.post("/me/key", "")
      1 => try_to_report(bala, 1)
      else => try_to_run_round()
    }))

    if replies[0].end is :status(200) { expect is_live(replies[0].text_at("key")) }
    if replies[1].end is :status(204) { expect tested_count() == 3 }

    // Whoever got no reply tries again.
    expect is_live(accept(asha)) and report(bala, 1) == 204
    expect tested_count() == 3 and seated() == "asha bala"
  })
}
