// Whatever the machine's clock does, a seat lasts for the time that it was given. This keeps time
// for itself, and knows nothing of how rounds allow for the clock.
import random
import server/saved_state
import ./rounds
import ./seats
import ./state { Policy, Published, State, Volunteer }
import ./traits { Catalog, Traits }

const stride = 2h  // between rounds, which is too short to be an outage for any invitation here

// The times are how long the service had been up.
type Promise { made: Duration, length: Duration }

type World {
  rng: random.Rng,
  state: State,
  clock: Moment = Moment.from_seconds(1_800_000_000),
  uptime: Duration = 0s,
  last_jump: Duration = 0s,
  promises: Map<Text, Promise> = Map(),  // by volunteer
}

const ids: List<Text> = ["a", "b", "c", "d", "e", "f"]

fn World.new(seed: u64) -> World {
  var state = State { policy: Policy { opponents: 1 } }
  state.set_catalog(Catalog { phones: ids.map(id => id), languages: ["hi"], networks: ["jio"] })
  state.builds.insert(1, Published { changes: :everything, at: Moment.epoch() })
  for id in ids {
    traits = Traits { phone: id, language: "hi", network: "jio" }
    state.volunteers.insert(id, Volunteer { contact: id, token_hash: id, traits, hours: [20] })
  }

  World { rng: random.new(seed), state }
}

fn World.pick<T: Copy>(edit self, choices: [T]) -> T { choices[@rng.below(choices.size)] }

fn World.run_round(edit self) {
  round = rounds.run(edit @state, @clock)
  for id in round.withdrawn {
    promise = @promises.swap_remove(id) else panic("every seat has a promise")
    expect @uptime >= promise.made + promise.length
  }

  for id in round.invited {
    @promises[id] = Promise { made: @uptime, length: 1h * @state.policy.invitation_hours }
  }

  // Nobody can tell a jump from an outage, so it may start a seat's time again. Six hours is too
  // little to notice.
  for _, promise in @promises {
    expect @uptime <= max(promise.made, @last_jump) + promise.length + 6h
  }
}

fn World.pass_time(edit self) {
  for _ in 0..@pick([1, 12, 36]) {
    @clock += stride
    @uptime += stride
    @run_round()
  }
}

// To the service, an outage is a jump ahead. Requests and other jumps may come before the next
// round.
fn World.jump(edit self) {
  @clock += 24h * @pick([-365, -3, -1, 1, 3, 365])
  @last_jump = @uptime
}

fn World.accept_or_report(edit self) {
  id = @pick(ids)
  tx = saved_state.fake_tx(id, @clock)
  if @state.seats.get(id)?.key is none {
    seats.accept(edit @state, tx, id) catch _ { return }
  } else {
    seats.report(edit @state, tx, 1, :could_not_play)
  }

  @promises[id] = Promise { made: @uptime, length: 24h * @state.policy.silence_days }
}

test "a seat lasts for the time that it was given, whatever the clock does" (seed: u64) {
  var world = World(seed)
  for _ in 0..60 {
    match world.rng.below(10) {
      0 => {
        world.state.policy.invitation_hours = world.pick([5, 48, 100])
        world.state.policy.silence_days = world.pick([1, 7, 10])
      }
      1..=2 => world.jump()
      3 => world.run_round()
      4..=5 => world.pass_time()
      else => world.accept_or_report()
    }
  }
}
