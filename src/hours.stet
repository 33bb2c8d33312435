// When people usually play.

// An hour of the day in India Standard Time. 20 is from 20:00 to 21:00.
pub type Hour = Int where 0 <= it <= 23

pub type Hours = List<Hour>
  where not it.is_empty() and Set.of(it).size == it.size, "must be one or more different hours"

// How many possible opponents each tester needs.
pub type Opponents = Int where 1 <= it <= 10

// How many of a group of people play at each hour.
pub type Crowd { counts: [Int; 24] }

pub fn Crowd.of(people: [Hours]) -> Crowd {
  claim every hour: Hour { result.at(hour) == people.count(usual => usual.has(hour)) }

  var crowd = Crowd { counts: [0; 24] }
  for usual in people { crowd.add(usual) }

  crowd
}

pub fn Crowd.add(edit self, usual: [Hour]) {
  claim every hour: Hour {
    @at(hour) == (old self).at(hour) + (if usual.has(hour) { 1 } else { 0 })
  }

  for next in 0..24 {
    if usual.has(next) { @counts[next] += 1 }
  }
}

pub fn Crowd.remove(edit self, usual: [Hour]) {
  claim every hour: Hour {
    @at(hour) == (old self).at(hour) - (if usual.has(hour) { 1 } else { 0 })
  }

  for next in 0..24 {
    if usual.has(next) { @counts[next] -= 1 }
  }
}

pub fn Crowd.at(self, hour: Hour) -> Int { @counts[hour] }

// Whether a member of the crowd who plays at these hours shares one with enough of the others.
pub fn Crowd.has_opponents_for(self, usual: [Hour], opponents: Opponents) -> Bool {
  claim result == any hour in usual { @at(hour) - 1 >= opponents }

  usual.any(hour => @at(hour) > opponents)
}

// Whether, without a member who plays at these hours, the rest have enough opponents at each.
pub fn Crowd.can_spare(self, usual: [Hour], opponents: Opponents) -> Bool {
  usual.all(hour => @at(hour) - 1 > opponents)
}
