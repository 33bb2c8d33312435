// What the studio is shown of its testers and its coverage.
import json { Json }
import ./coverage
import ./failed_pairs { FailedPairs }
import ./handbacks
import ./state { Report, State, Status }
import ./traits { Kind, Pair, Trait, Traits }
import ./volunteers { Profile }

pub data Tester is Json {
  id: Text,
  contact: Text,
  profile: Profile,
  status: Status,
  until: Moment,
  hand_back_by: Moment?,
  last_report: Report?,
  has_opponents: Bool,
  is_finished: Bool,
}

pub data Testers is Json {
  key_limit: Int,
  live_keys: Int,
  open_invitations: Int,
  testers: List<Tester>,
}

pub fn testers(state: State) -> Testers {
  crowd = state.crowd()
  (in_catalog, tested) = (state.catalog().listed(), coverage.tested_pairs(state))
  listed = state.seats.all().to_list().map(((id, seat)) => {
    holder = state.holder(id)
    Tester {
      id,
      contact: holder.contact,
      profile: Profile.of(holder.traits, holder.hours),
      status: seat.status(),
      until: seat.until,
      hand_back_by: seat.hand_back_by,
      last_report: seat.last_report,
      has_opponents: crowd.has_opponents_for(holder.hours, state.policy.opponents),
      is_finished: handbacks.is_finished(seat, holder.traits, in_catalog, tested),
    }
  })

  Testers {
    key_limit: state.policy.key_limit,
    live_keys: listed.count(tester => tester.status is :testing),
    open_invitations: listed.count(tester => tester.status is :invited),
    testers: listed,
  }
}

// An uncovered pair, which has two of the three traits.
pub data Gap is Json {
  phone: Text?,
  language: Text?,
  network: Text?,
  is_stale: Bool,   // It was played, but on no build that still qualifies.
  volunteers: Int,  // How many have both traits.
  testers: Int,     // How many of those have a key or an invitation.
  failing: Int,     // How many of those are failing.
}

pub data CoverageReport is Json { pairs: Int, tested: Int, uncovered: List<Gap> }

spec fn names(gap: Gap, item: Trait) -> Bool {
  match item.kind {
    :phone => gap.phone == item.name
    :language => gap.language == item.name
    :network => gap.network == item.name
  }
}

spec fn lists(gaps: [Gap], pair: Pair) -> Bool {
  traits.is_pair(pair) and any gap in gaps { names(gap, pair.first) and names(gap, pair.second) }
}

pub fn coverage_report(state: State) -> CoverageReport {
  claim every pair: Pair {
    lists(result.uncovered, pair)
      == (traits.is_wanted(state.catalog(), pair) and not coverage.is_tested(state, pair))
  }

  catalog = state.catalog()
  played = count_pairs(coverage.players(state))
  volunteers = count_pairs(state.volunteers.all().values().map(volunteer => volunteer.traits))
  holders = count_pairs(state.seats.all().keys().map(id => state.holder(id).traits))
  failed = FailedPairs.of(state)
  uncovered = coverage.uncovered_pairs(catalog, coverage.tested_pairs(state)).map(pair => Gap {
    phone: name_in(pair, :phone),
    language: name_in(pair, :language),
    network: name_in(pair, :network),
    is_stale: played.has(pair),
    volunteers: volunteers.get(pair) else 0,
    testers: holders.get(pair) else 0,
    failing: failed.count(pair),
  })

  pairs = catalog.pairs().size
  CoverageReport { pairs, tested: pairs - uncovered.size, uncovered }
}

fn name_in(pair: Pair, kind: Kind) -> Text? {
  if pair.first.kind == kind { return pair.first.name }
  if pair.second.kind == kind { pair.second.name } else { none }
}

fn count_pairs(people: [Traits]) -> Map<Pair, Int> {
  var counts = Map<Pair, Int>()
  for person in people {
    for pair in person.pairs() { counts.increment(pair) }
  }

  counts
}
