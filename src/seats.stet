// What happens to a seat, which is an open invitation or a live key, between rounds.
import error
import ./state { Policy, State }

pub fn set_policy(edit state: State, policy: Policy) {
  if policy.key_limit < state.seats.size() {
    fail error.conflict(
      "More keys and invitations than that are out. Pause invitations until there are fewer.",
      code: "limit_in_use",
    )
  }

  state.policy = policy
}
