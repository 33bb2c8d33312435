// Publishing builds.
import error
import ./coverage { BuildNumber, Changes }
import ./state { Published, State }

pub fn publish(edit state: State, number: BuildNumber, take changes: Changes, now: Moment) {
  if state.newest_build() is some(newest) and number <= newest {
    fail error.conflict("A build needs a higher number than the last.", code: "not_newer")
  }

  // A misspelled name would leave the real trait's coverage looking fresh.
  if changes is :only(changed) {
    listed = state.catalog().listed()
    if not changed.all(item => listed.has(item)) {
      fail error.bad_request("A changed trait isn't in the catalog.", code: "unknown_trait")
    }
  }

  state.builds.insert(number, Published { changes, at: now })
}
