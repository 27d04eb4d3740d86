// The lemmas behind the claims in water.stet.
part of water

proof fn stretches_add_up(readings: [Reading], end: Int) {
  require 0 <= end < readings.size
  claim level_found(readings[..end + 1])
    == by_stretches(readings, end) + readings[..end].sum(reading => buried_depth(reading))
  claim if end > 0 and not sets_stake(readings[end]) {
    stretch = readings[stretch_start(readings, end)..end + 1]
    if ice_depths(stretch).last() is some(depth) {
      last_known_ice(readings[..end + 1]) is some(known)
        and known == depth - stretch[1..].sum(reading => buried_depth(reading))
    } else {
      last_known_ice(readings[..end + 1]) is none
    }
  }

  if end > 0 { stretches_add_up(readings, end - 1) }
}
