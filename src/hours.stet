// When people usually play.

// An hour of the day in India Standard Time. 20 is from 20:00 to 21:00.
pub type Hour = Int where 0 <= it <= 23

pub type Hours = List<Hour>
  where not it.is_empty() and Set.of(it).size == it.size, "must be one or more different hours"
