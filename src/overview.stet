// What the studio is shown of its testers.
import json { Json }
import ./state { State, Status }
import ./volunteer_routes { Profile }

pub data Tester is Json {
  id: Text,
  contact: Text,
  profile: Profile,
  status: Status,
  until: Moment,
  has_opponents: Bool,
}

pub data Testers is Json {
  key_limit: Int,
  live_keys: Int,
  open_invitations: Int,
  testers: List<Tester>,
}

pub fn testers(state: State) -> Testers {
  crowd = state.crowd()
  listed = state.seats.all().to_list().map(((id, seat)) => {
    holder = state.holder(id)
    Tester {
      id,
      contact: holder.contact,
      profile: Profile.of(holder.traits, holder.hours),
      status: seat.status(),
      until: seat.until,
      has_opponents: crowd.has_opponents_for(holder.hours, state.policy.opponents),
    }
  })

  Testers {
    key_limit: state.policy.key_limit,
    live_keys: listed.count(tester => tester.status is :testing),
    open_invitations: listed.count(tester => tester.status is :invited),
    testers: listed,
  }
}
