// Runs a round every five minutes. Each is a job, since a change can't check for space by itself.
import server/jobs
import ./storage
import ./rounds
import ./state { database }

const interval = 5m
const owner = "studio"

type Rounds {}
Rounds is jobs.Queue { name = "rounds" }

fn period_of(time: Moment) -> Int { time.ms() / interval.ms() }

pub fn add_rounds() {
  jobs.every(database, "round", interval, (state, tx) => {
    // If this is late, the studio may have run this period's round already.
    if state.last_round.map(period_of) == period_of(tx.now) { return }

    // One that's still waiting could be due far in the future, if the clock has been set back.
    Rounds {}.remove_for(edit tx, owner)
    Rounds {}.add(edit tx, owner, "")
  })
}

pub fn run_rounds() {
  claim before rounds.run(_, _) { storage.check_space returned _ }

  Rounds {}.run(
    database,
    :exact,
    _ => {
      storage.check_space()
      Clock.now()
    },
    (state, tx, _, checked_at) => {
      // A full store can keep this change waiting, and then the check is out of date.
      if tx.now - checked_at < 1m { _ = rounds.run(edit state, tx.now) }
    },
    jobs.Options { waits: jobs.doubling(1s, 1m) },
  )
}
