// Asking testers who have nothing left to test to hand their keys back.
import ./coverage
import ./state { Seat, State }
import ./traits { Listed, Pair, Traits }

// Accepting an invitation starts a new seat, so any report in it was made with its key.
pub fn is_finished(seat: Seat, tester: Traits, listed: Listed, tested: Set<Pair>) -> Bool {
  seat.key is not none
    and seat.last_report is not none
    and not coverage.has_uncovered_pair(tester, listed, tested)
}
