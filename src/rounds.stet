// A round withdraws the seats that aren't being used, and invites the most useful volunteers to
// those that are free. If it could use more, it asks finished testers for theirs.
import json { Json }
import server/saved_state { ChangeTime }
import ./coverage
import ./deadlines
import ./handbacks { without_request }
import ./invitees
import ./state { Seat, State, Volunteer }

// The ids of the volunteers whom a round affected, and how many more seats it could have used.
pub data Round is Json {
  withdrawn: List<Text>,
  invited: List<Text>,
  asked: List<Text>,
  shortfall: Size,
}

// All that's saved about a volunteer, but for what requests and answers leave there.
spec fn without_answers(volunteer: Volunteer?) -> Volunteer? {
  Volunteer { ..try volunteer, spared_until: none, has_handed_back: false }
}

pub fn run(edit state: State, now: ChangeTime) -> Round {
  // It withdraws just the seats whose time is up, and an outage doesn't count towards that.
  claim every id: Text {
    result.withdrawn.has(id)
      == ((old state).seats.row(id) is some(seat)
        and deadlines.can_run_out(old state, seat)
        and seat.until + deadlines.downtime(old state, seat, now) <= now)
  }

  claim every id: Text {
    if not result.invited.has(id) {
      without_request(state.seats.row(id))
        == if result.withdrawn.has(id) {
          none
        } else {
          without_request(deadlines.rescheduled(old state, id, now))
        }
    }
  }

  // However long an outage is, it costs an invitee at most half of the time that they were given.
  claim every id: Text {
    if (old state).seats.row(id) is some(was)
        and was.key is none
        and (old state).last_round is some(last)
        and (was.until - last) * 2 > was.term {
      not result.withdrawn.has(id)
    }
  }

  // Whatever the clock has done, nobody can sit on a seat for much longer than they were given.
  claim every id: Text {
    if state.seats.row(id) is some(seat) { seat.until <= now + seat.term + 6h }
  }

  spec invitation = 1h * (old state).policy.invitation_hours
  claim every id in result.invited { invitees.may_be_invited(old state, id, now) }
  claim every id in result.invited {
    state.seats.row(id) == Seat { until: now + invitation, term: invitation }
  }

  claim if state.policy.is_paused or state.newest_build() is none { result.invited.is_empty() }
  claim state.last_round == now

  // Only finished testers are left with a request, and no more than are needed or can be spared.
  claim every id: Text {
    if handbacks.request_of(state, id) is not none { handbacks.has_finished(state, id) }
  }

  claim handbacks.open_count(state) <= min(result.shortfall, state.policy.handback_limit)
  claim handbacks.could_all_go(state)

  // A request that stays open keeps its deadline, and a new one lasts as long as an invitation.
  claim every id: Text {
    if handbacks.request_of(state, id) is some(deadline) {
      (old state).seats.row(id)?.key is not none
        and (old state).seats.row(id)?.last_report is not none
        and deadline == (handbacks.request_of(old state, id) else now + invitation)
    }
  }

  // Nobody counts as having let a seat go unused, or begins a rest, unless it was withdrawn.
  claim every id: Text {
    if not result.withdrawn.has(id) {
      without_answers(state.volunteers.row(id)) == without_answers((old state).volunteers.row(id))
    }
  }

  deadlines.reschedule(edit state, now)
  withdrawn = deadlines.withdraw_unused(edit state, now)
  tested = coverage.tested_pairs(state)
  invited = invitees.choose(state, tested, Size(state.policy.key_limit - state.seats.size()), now)
  for done, id in invited {
    invariant state.seats.size() + (invited.size - done) <= state.policy.key_limit

    state.seats.insert(id, deadlines.new_invitation(state, now))
    if state.holder(id).has_handed_back {
      _ = state.volunteers.update(id, volunteer => { volunteer.has_handed_back = false })
    }
  }

  prove every id: Text {
    if state.seats.row(id)?.key is not none {
      handbacks.request_of(state, id) == handbacks.request_of(old state, id)
    }
  }

  shortfall = invitees.find_shortfall(state, tested, now)
  asked = handbacks.ask(edit state, tested, shortfall, now)
  Round { withdrawn, invited, asked, shortfall }
}
