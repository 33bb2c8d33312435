// Proves that nothing a volunteer is sent depends on anyone else's details, key or plays. Nothing
// calls this code.
part of volunteer_routes

// The states have the same details and seat for this volunteer, the same setup from the studio, and
// the same time of the last round. They may differ in everything else, such as who else is
// enrolled.
spec fn look_alike(first: State, second: State, id: Text) -> Bool {
  first.volunteers.row(id) == second.volunteers.row(id)
    and first.seats.row(id) == second.seats.row(id)
    and identical(first.catalogs, second.catalogs)
    and identical(first.builds, second.builds)
    and first.policy == second.policy
    and first.last_round == second.last_round
}

// A refusal can give something away too.
type Answer<T> = replied(T) | refused(error.Error)

fn answer<T>(reply: fn() -> T fails error.Error) -> Answer<T> {
  :replied(reply() catch refusal { return :refused(refusal) })
}

pub fn reading_shows_nobody_else(
  first: State,
  second: State,
  id: Text,
  now: Moment,
) -> ProofOnly<Bool> fails nothing {
  claim result

  (one, other) = (answer(() => me(first, id, now)), answer(() => me(second, id, now)))
  proof_only(if look_alike(first, second, id) { identical(one, other) })
}

// The states still look alike afterwards, so no later request can tell them apart either.
pub fn writing_shows_nobody_else(
  edit first: State,
  edit second: State,
  tx: Tx,
  action: Action,
) -> ProofOnly<Bool> fails nothing {
  claim result

  one = answer(() => act(edit first, tx, action))
  other = answer(() => act(edit second, tx, action))
  proof_only(
    if look_alike(old first, old second, tx.user_id) {
      identical(one, other) and look_alike(first, second, tx.user_id)
    }
  )
}
