// Time in which no round runs, because the server is down, or its disk or memory is full.
import json
import random
import runtime
import server/scenarios { TestClient, anonymous, day, move_clock, stored_rows, wait }
import ../main { with_server }
import ./cast { Cast, enroll_cast, invite_three, play_first_build }
import ./helpers {
  accept, ample_space, deadlines, invited_by_round, is_live, leave, listed_testers, publish, report,
  report_daily, restart, run_round, seated, set_free_bytes, set_policy, status, studio,
  try_to_run_round,
}

test "time that the service was down doesn't count as silence" with scenarios {
  with_server(() => {
    Cast { asha, bala, .. } = invite_three()
    key = accept(asha)
    restart(after: each(7h, day * 3, day * 10))
    wait(47h)
    expect is_live(key) and status(bala) == "invited"

    wait(day * 5 + 2h)
    expect not is_live(key)
  })
}

// Asha alone is silent, and the server stops for this long two hours before her deadline.
fn stop_before_ashas_deadline(length: Duration) -> (Cast, Text) {
  cast = play_first_build()
  key = accept(cast.asha)
  wait(day * 6)
  expect report(cast.bala, 1) == 204 and report(cast.chitra, 1) == 204
  wait(22h)
  restart(after: length)
  (cast, key)
}

test "an outage of five hours is too short to count for a key" with scenarios {
  with_server(() => {
    (Cast { asha, dev, .. }, _) = stop_before_ashas_deadline(5h)
    wait(10m)
    expect status(asha) == "resting" and status(dev) == "invited"
  })
}

test "an outage of seven hours leaves a key the time that it had" with scenarios {
  with_server(() => {
    (Cast { asha, dev, .. }, key) = stop_before_ashas_deadline(7h)
    wait(90m)
    expect is_live(key)
    wait(90m)
    expect status(asha) == "resting" and status(dev) == "invited"
  })
}

// Invites Asha, Bala and Chitra for this many hours, and then stops the server for five. Returns
// their deadlines from before that.
fn stop_after_inviting(hours: Int) -> List<(Text, Moment)> {
  set_policy(json.object().put("invitation_hours", hours).finish())
  publish(1)
  expect invited_by_round() == "asha bala chitra"
  before = deadlines()
  restart(after: 5h)
  wait(5s)
  before
}

test "an outage of over half an invitation's time doesn't use it up" with scenarios {
  with_server(() => {
    Cast { asha, bala, chitra, .. } = enroll_cast()
    _ = stop_after_inviting(4)
    expect [asha, bala, chitra].all(it => status(it) == "invited") and is_live(accept(asha))
    wait(3h)
    expect status(bala) == "invited"
    wait(2h)
    expect status(bala) == "resting"
  })
}

test "a short outage moves no longer invitation's deadline" with scenarios {
  with_server(() => {
    _ = enroll_cast()
    before = stop_after_inviting(12)
    run_round()
    expect deadlines() == before
  })
}

test "a full disk refuses reports and rounds, but not reads, until space is freed" with scenarios {
  with_server(() => {
    cast = play_first_build()
    (keys, coverage) = (cast.keys(), studio().get("/coverage").body)
    set_free_bytes(0)
    wait(1h)
    expect report(cast.asha, 1) == 507 and try_to_run_round().status() == 507
    expect keys.all(is_live) and status(cast.asha) == "testing"
    expect studio().get("/coverage").body == coverage
    expect anonymous().get("/healthz").status() == 200

    set_free_bytes(ample_space)
    wait(10m)
    expect report(cast.asha, 1) == 204
    run_round()
  })
}

test "testers whose deadlines pass while the disk is full keep their keys" with scenarios {
  with_server(() => {
    Cast { asha, bala, chitra, dev } = enroll_cast()
    leave(dev)
    publish(1)
    run_round()
    testers = [asha, bala, chitra]
    keys = testers.map(tester => {
      key = accept(tester)
      expect report(tester, 1) == 204
      wait(5h)
      key
    })

    wait(day * 7 - 20h)
    set_free_bytes(0)
    for _ in 0..18 {
      for tester in testers { expect report(tester, 1) == 507 }

      wait(1h, jumps: 12)
    }

    set_free_bytes(ample_space)
    wait(10m)
    expect keys.all(is_live) and testers.all(tester => report(tester, 1) == 204)
  })
}

test "a full disk is an outage even if the studio asks for rounds" with scenarios {
  with_server(() => {
    Cast { asha, bala, chitra, dev } = play_first_build()
    keys = [asha, bala, chitra].map(accept)
    set_free_bytes(0)
    for _ in 0..8 {
      expect report(asha, 1) == 507 and report(bala, 1) == 507
      for _ in 0..6 {
        wait(4h, jumps: 4)
        _ = try_to_run_round()
      }
    }

    set_free_bytes(ample_space)
    wait(10m)
    expect keys.all(is_live)

    report_daily([asha, bala], days: 7)
    wait(50m)
    expect is_live(keys[0]) and is_live(keys[1])
    expect status(chitra) == "resting" and status(dev) == "invited"
  })
}

test "nobody loses a key when rounds themselves use up the disk" with scenarios {
  with_server(() => {
    set_policy(`{"silence_days":1}`)
    keys = play_first_build().keys()
    set_policy(`{"key_limit":4}`)
    set_free_bytes(100 * each(0..25))
    wait(day * 2, jumps: 20)
    expect keys.all(is_live)
  })
}

// The claim in schedule.stet would be content with one check before the first round.
test "every scheduled round tries the disk first" with scenarios {
  with_server(() => {
    var probes = Set<Text>()
    for _ in 0..3 {
      wait(5m + 1s)
      for row in stored_rows("probes") { probes.add(row.value) }
    }

    expect probes.size == 3
  })
}

// A disk that has no space for a report may still have a few bytes for something smaller.
type Shortage = memory | disk(free_bytes: Int)

// Asha has a key, and Bala and Chitra have keys or invitations, which all run out within a day. Dev
// may be waiting for a seat. Nobody has reported build 2. Returns Asha.
fn draw_seats(edit rng: random.Rng) -> TestClient {
  Cast { asha, bala, chitra, dev } = enroll_cast()
  if rng.below(2) == 0 { leave(dev) }
  set_policy(`{"silence_days":1,"invitation_hours":24}`)
  publish(1)
  run_round()
  for at, person in [asha, bala, chitra] {
    if at > 0 and rng.below(3) == 0 { continue }
    _ = accept(person)
    if rng.below(2) == 0 { expect report(person, 1) == 204 }
    wait(1h * rng.below(4), jumps: 2)
  }

  publish(2)
  asha
}

test "while there's no space for a report, no seat is lost and nobody's time runs" (seed: u64)
    with scenarios {
  with_server(() => {
    var rng = random.new(seed)
    asha = draw_seats(edit rng)
    shortage = [Shortage.memory, :memory, :disk(0), :disk(rng.below(400))][rng.below(4)]
    match shortage {
      :memory => runtime.simulate_memory_shortage(true)
      :disk(free_bytes) => set_free_bytes(free_bytes)
    }

    while report(asha, 2) == 204 {}  // These use up any space that the journal had set aside.

    (before, began) = (deadlines(), Clock.now())
    for _ in 0..7 + rng.below(5) {
      wait(1h * (1 + rng.below(5)), jumps: 2)
      match rng.below(4) {
        0 | 1 => expect try_to_run_round().status() == 507
        2 => set_policy(json.object().put("handback_limit", rng.below(100)).finish())
        else => {}
      }

      expect report(asha, 2) == 507 and deadlines() == before
    }

    runtime.simulate_memory_shortage(false)
    set_free_bytes(ample_space)
    wait(2m)

    // The outage counts from the round before it to the round after it.
    (after, length) = (deadlines(), Clock.now() - began)
    for at, (contact, until) in before {
      expect after[at].0 == contact and length - 2m <= after[at].1 - until <= length + 5m
    }

    wait(day + 10m, jumps: 6)
    expect listed_testers().all(it => it.contact == "dev")
  })
}

test "rounds go on when a clock that was ahead during a shortage is put right" with scenarios {
  with_server(() => {
    _ = play_first_build()
    runtime.simulate_memory_shortage(true)
    move_clock(day * 365)
    wait(6m)
    move_clock(day * -365)
    runtime.simulate_memory_shortage(false)
    set_policy(`{"key_limit":4}`)
    wait(6m)
    expect seated() == "asha bala chitra dev"
  })
}
