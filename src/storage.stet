// Holds rounds back while the disk or the memory has no space for a report, so that this time
// counts as an outage.
//
// A store that refuses reports may still save a round, since it lets through changes by staff, and
// those that add nothing or remove rows. So every round begins with `check_space`.
import codec
import error
import runtime
import serving
import server/rules
import ./state { database }

// The store refuses reports from 75% of the memory limit. Memory is only sampled, so this is lower.
const full_percent = 74

// Fails with 507 unless the memory and the disk both have space for a report.
pub fn check_space() {
  // Only a volunteer's change is held to that limit, so a probe would pass it. The store counts the
  // program's code too.
  code_pages = (runtime.read(:code_memory) else 0) / 4_096
  if serving.lasts_past(full_percent, code_pages) { fail error.new(507, "memory is full") }

  // This is a kilobyte, since a smaller probe could fit on a disk where a report doesn't.
  probe = codec.hex(Random.bytes(512))
  database.change(rules.no_caller(), (state, _) => state.probes.put("disk", probe))
}
