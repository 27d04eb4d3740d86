// The lemmas behind the claims in water.stet.
part of water

proof fn stretches_add_up(readings: [Reading], end: Int) {
  require 0 <= end < readings.size
  claim level_found(readings[..end + 1])
    == by_stretches(readings, end) + readings[..end].sum(reading => buried_depth(reading))
  claim if end > 0 and not sets_stake(readings[end]) {
    stretch = readings[stretch_start(readings, end)..end + 1]
    if surface_depths(stretch).last() is some(depth) {
      last_known_surface(readings[..end + 1]) is some(known)
        and known == depth - stretch[1..].sum(reading => buried_depth(reading))
    } else {
      last_known_surface(readings[..end + 1]) is none
    }
  }

  if end > 0 { stretches_add_up(readings, end - 1) }
}

proof fn only_the_ends_count(readings: [Reading], ice_density: Density) {
  claim gained_attometres(readings, ice_density)
    == between_ends(readings, level_found(readings), ice_density)

  if readings.size > 1 {
    only_the_ends_count(readings[..readings.size - 1], ice_density)
  }
}

proof fn heights_give_the_level(readings: [Reading]) {
  require not readings.is_empty(), has_height(readings[0]), loses_no_stake(readings)
  claim last_known_surface(readings) is some(left)
    and level_found(readings) + buried_depth(readings[readings.size - 1])
      == (surface_below(readings[0].found) else 0)
        - left
        + readings.sum(reading => stake_moved(reading))
  claim if surface_below(readings[readings.size - 1].found) is some(now) {
    level_found(readings)
      == (surface_below(readings[0].found) else 0)
        - now
        + readings[..readings.size - 1].sum(reading => stake_moved(reading))
  }

  if readings.size > 1 { heights_give_the_level(readings[..readings.size - 1]) }
}

proof fn all_is_ice(readings: [Reading], level: Int, ice_density: Density) {
  require every reading in readings { buried_depth(reading) <= 0 }
  claim water_below(readings, level, ice_density) == layers.in_ice(level, ice_density)

  if readings.size > 0 {
    all_is_ice(readings[..readings.size - 1], level, ice_density)
  }
}

proof fn gains_on_ice(readings: [Reading], ice_density: Density) {
  require every reading in readings { buried_depth(reading) <= 0 }
  claim gained_attometres(readings, ice_density)
    == micrometres_on_ice(readings, ice_density) * attometres_per_micrometre

  if readings.size > 1 {
    earlier = readings[..readings.size - 1]
    was = level_found(earlier) + buried_depth(readings[readings.size - 2])
    gains_on_ice(earlier, ice_density)
    all_is_ice(earlier, was, ice_density)
    all_is_ice(earlier, level_found(readings), ice_density)  // the other end of the move
  }
}

// The resets from `start` to before `end` alter nothing under the level at which the surface ends.
proof fn nothing_is_left(readings: [Reading], start: Int, end: Int, ice_density: Density) {
  require melts_back_to(readings, start), start <= end < readings.size
  claim water_below(readings[..end], level_found(readings), ice_density)
    == water_below(readings[..start], level_found(readings), ice_density)
  claim remeasured(readings[..end], ice_density) == remeasured(readings[..start], ice_density)

  if end > start { nothing_is_left(readings, start, end - 1, ice_density) }
}

proof fn only_the_snow_is_gained(readings: [Reading], start: Int, ice_density: Density) {
  require melts_back_to(readings, start)
  claim gained_attometres(readings, ice_density)
      - gained_attometres(readings[..start + 1], ice_density)
    == (snow_in(readings[readings.size - 1].found) - snow_in(readings[start].found))
      * attometres_per_micrometre

  nothing_is_left(readings, start, readings.size - 1, ice_density)
  only_the_ends_count(readings, ice_density)
  only_the_ends_count(readings[..start + 1], ice_density)  // which is taken from the first
}

proof fn changes_run_up(changes: [Change], readings: [Reading], count: Int, ice_density: Density) {
  require are_changes_of(changes, readings, ice_density), 0 <= count < readings.size
  claim changes[..count].sum(change => change.mm) == gained_mm(readings[..count + 1], ice_density)

  if count > 0 { changes_run_up(changes, readings, count - 1, ice_density) }
}
