// The terms of the claims in water.stet, under the claim that each serves. None of this runs, and
// it repeats the code's arithmetic on purpose.
part of water

// --- What one reading says, which all of the claims use.

pub spec fn has_height(reading: Reading) -> Bool { reading.found.stake_height_mm is not none }

pub spec fn sets_stake(reading: Reading) -> Bool { reading.reset?.stake_height_mm is not none }

spec fn snow_in(measured: Measurement) -> Int {
  measured.snow_depth_mm * (measured.snow_density_kg_m3 else 0)
}

spec fn surface_below(measured: Measurement) -> Int? {
  if measured.stake_height_mm is some(height) { height + measured.snow_depth_mm } else { none }
}

// How far a reset raised the surface that the snow is measured from.
spec fn buried_depth(reading: Reading) -> Int {
  reading.found.snow_depth_mm - (reading.reset else reading.found).snow_depth_mm
}

// The snow that was left under that surface.
spec fn buried_snow(reading: Reading) -> Int {
  snow_in(reading.found) - snow_in(reading.reset else reading.found)
}

// --- The gain, reading by reading. This defines a change, and other modules' claims build on it.

// How far the surface was last known to be below the stake's top.
spec fn last_known_surface(readings: [Reading]) -> Int? {
  last = readings.last() else return none
  if sets_stake(last) { return surface_below(last.reset else last.found) }
  found = surface_below(last.found) else last_known_surface(readings[..readings.size - 1])
  if found is some(depth) { depth - buried_depth(last) } else { none }
}

// How far the last reading found the surface to have risen since it was last known.
spec fn measured_rise(readings: [Reading]) -> Int {
  last = readings.last() else return 0
  was = last_known_surface(readings[..readings.size - 1]) else return 0
  if surface_below(last.found) is some(now) { was - now } else { 0 }
}

// Where the last reading found that surface, or last knew it to be, above where the first did.
spec fn level_found(readings: [Reading]) -> Int {
  if readings.size < 2 { return 0 }
  level_found(readings[..readings.size - 1])
    + buried_depth(readings[readings.size - 2])
    + measured_rise(readings)
}

// The water from level 0 up to this one, once these readings' resets have buried their layers. Each
// lies on the surface that its reading found, and replaces whatever was above that.
spec fn water_below(readings: [Reading], level: Int, ice_density: Density) -> Int {
  last = readings.last() else return layers.in_ice(level, ice_density)
  (earlier, bottom) = (readings[..readings.size - 1], level_found(readings))
  if buried_depth(last) > 0 and level > bottom {
    water_below(earlier, bottom, ice_density)
      + layers.in_layer(level - bottom, buried_depth(last), buried_snow(last), ice_density)
  } else {
    water_below(earlier, level, ice_density)
  }
}

// The water that was gained from the first of these readings to the last.
spec fn gained_attometres(readings: [Reading], ice_density: Density) -> Int {
  if readings.size < 2 { return 0 }
  earlier = readings[..readings.size - 1]
  previous = readings[readings.size - 2]
  snow = snow_in(readings[readings.size - 1].found) - snow_in(previous.reset else previous.found)
  gained_attometres(earlier, ice_density)
    + snow * attometres_per_micrometre
    + water_below(earlier, level_found(readings), ice_density)
    - water_below(earlier, level_found(earlier) + buried_depth(previous), ice_density)
}

// The same to the nearest millimetre, with halves going up.
pub spec fn gained_mm(readings: [Reading], ice_density: Density) -> Int {
  (gained_attometres(readings, ice_density) + attometres_per_mm / 2).floor_div(attometres_per_mm)
}

// Whether there's one change for each reading after the first, which is just what that reading adds
// to those before it. So no later reading has any part in it.
pub spec fn are_changes_of(changes: [Change], readings: [Reading], ice_density: Density) -> Bool {
  changes.size == max(readings.size - 1, 0) and every i, change in changes {
    change.from == readings[i].date
      and change.to == readings[i + 1].date
      and change.mm
        == gained_mm(readings[..i + 2], ice_density) - gained_mm(readings[..i + 1], ice_density)
  }
}

// Whether just the changes' dates go from each reading to the next.
pub spec fn lie_between(changes: [Change], readings: [Reading]) -> Bool {
  changes.size == max(readings.size - 1, 0) and every i, change in changes {
    change.from == readings[i].date and change.to == readings[i + 1].date
  }
}

// --- Only the ends count.

// How much water these resets only measured anew, which is no gain or loss. That's none for one
// that buries a layer, or that leaves the snow as it was.
spec fn remeasured(readings: [Reading], ice_density: Density) -> Int {
  last = readings.last() else return 0
  (earlier, level) = (readings[..readings.size - 1], level_found(readings))
  remeasured(earlier, ice_density)
    + if buried_depth(last) > 0 {
      0
    } else {
      water_below(earlier, level + buried_depth(last), ice_density)
        - water_below(earlier, level, ice_density)
        - buried_snow(last) * attometres_per_micrometre
    }
}

// The difference between the water at the first reading and at the last, if that found the surface
// at this level.
spec fn between_ends(readings: [Reading], level: Int, ice_density: Density) -> Int {
  last = readings.last() else return 0
  earlier = readings[..readings.size - 1]
  (snow_in(last.found) - snow_in(readings[0].found)) * attometres_per_micrometre
    + water_below(earlier, level, ice_density)
    - remeasured(earlier, ice_density)
}

spec fn is_nearest(mm: Int, attometres: Int) -> Bool {
  -attometres_per_mm <= 2 * (mm * attometres_per_mm - attometres) <= attometres_per_mm
}

// The depths below the stake's top that were measured in a stretch, which starts as its first
// reading was left. They're all down to the surface that it starts with.
spec fn surface_depths(stretch: [Reading]) -> [Int] {
  last = stretch.last() else return []
  if stretch.size == 1 {
    return if last_known_surface(stretch) is some(depth) { [depth] } else { [] }
  }

  earlier = surface_depths(stretch[..stretch.size - 1])
  buried = stretch[1..stretch.size - 1].sum(reading => buried_depth(reading))
  if surface_below(last.found) is some(depth) { earlier + [depth + buried] } else { earlier }
}

// How far the surface was measured to rise over a stretch in which the stake isn't moved. Only its
// first and last heights count.
spec fn stretch_rise(stretch: [Reading]) -> Int {
  depths = surface_depths(stretch)
  if depths.is_empty() { 0 } else { depths[0] - depths[depths.size - 1] }
}

// Where the stretch that ends at `readings[end]` starts: where the stake was last set before it, or
// at the first reading.
spec fn stretch_start(readings: [Reading], end: Int) -> Int {
  claim 0 <= result <= max(end - 1, 0)

  if end <= 1 { return 0 }
  is_set = readings.get(end - 1) is some(previous) and sets_stake(previous)
  if is_set { end - 1 } else { stretch_start(readings, end - 1) }
}

// The rise up to `readings[end]`, as the sum of the stretches between settings of the stake.
spec fn by_stretches(readings: [Reading], end: Int) -> Int {
  decreases end

  if end <= 0 or end >= readings.size { return 0 }
  start = stretch_start(readings, end)
  by_stretches(readings, start) + stretch_rise(readings[start..end + 1])
}

// --- The stretches join up. This claim also uses `between_ends` and `is_nearest`.

// How far a reset moved the stake's top, which it only did if the team gave it a new height.
spec fn stake_moved(reading: Reading) -> Int {
  if reading.found.stake_height_mm is some(was) and reading.reset?.stake_height_mm is some(now) {
    now - was
  } else {
    0
  }
}

// Whether every stake was read before it was redrilled or replaced, so that nothing went
// unmeasured.
spec fn loses_no_stake(readings: [Reading]) -> Bool {
  every reading in readings { has_height(reading) or not sets_stake(reading) }
}

// --- With no layers, it's all ice.

// What the gain is if there's only ice under the surface.
spec fn micrometres_on_ice(readings: [Reading], ice_density: Density) -> Int {
  if readings.size < 2 { return 0 }
  previous = readings[readings.size - 2]
  micrometres_on_ice(readings[..readings.size - 1], ice_density)
    + snow_in(readings[readings.size - 1].found)
    - snow_in(previous.reset else previous.found)
    + measured_rise(readings) * ice_density
}

// --- Melted snow takes what it brought.

// Whether the surface ends where `readings[start]` found it, and all the snow that was buried since
// has melted. A reset that buries none has to leave the snow as it was.
spec fn melts_back_to(readings: [Reading], start: Int) -> Bool {
  0 <= start < readings.size
    and level_found(readings) == level_found(readings[..start + 1])
    and every i in start..readings.size - 1 {
      if buried_depth(readings[i]) > 0 {
        level_found(readings[..i + 1]) >= level_found(readings)
      } else {
        buried_depth(readings[i]) == 0 and buried_snow(readings[i]) == 0
      }
    }
}
