// Turns a stake's readings into changes of water equivalent.
//
// "The surface" is what the snow is measured down to, which is ice or an old summer's snow, and
// layers.stet knows what lies under it. A stake is frozen in, so its top is a fixed mark, and the
// surface is below that by the stake's height plus the snow's depth. The water at the stake changes
// as the surface moves, and as the snow comes and goes. A millimetre at 1 kg/m³ is a micrometre of
// water.
import json { Json }
import ./calendar { FieldDate }
import ./layers { attometres_per_micrometre, Ground }

part proofs/water

// How far the stake stands out of the snow, or the bare surface. It's negative if it's buried.
pub type Height = Int where -100_000 <= it <= 100_000
pub type Depth = Int where 0 <= it <= 100_000
pub type Density = Int where 1 <= it <= 1_000

// A snow pit by itself has no stake height.
pub data Measurement is Json {
  stake_height_mm: Height?,
  snow_depth_mm: Depth,
  snow_density_kg_m3: Density?,
} where snow_depth_mm == 0 or snow_density_kg_m3 is not none, "needs a density for its snow"

// If the team redrilled the stake, or began to measure snow from a new surface, `reset` is what
// they measured afterward. The next change starts from that. A reset with no height leaves the
// stake where it was.
pub data Reading { date: FieldDate, found: Measurement, reset: Measurement? = none }

pub data Change { from: FieldDate, to: FieldDate, mm: Int }

// The stake as the team left it.
fn Reading.left(self) -> Measurement { @reset else @found }

fn Measurement.snow_micrometres(self) -> Int {
  if @snow_density_kg_m3 is some(density) { @snow_depth_mm * density } else { 0 }
}

// How far the surface is below the stake's top.
fn Measurement.surface_depth(self) -> Int? { (try @stake_height_mm) + @snow_depth_mm }

// The same as the team left it, given what was known before they came. They may have moved the
// surface and not the stake.
fn Reading.surface_depth_left(self, earlier: Int?) -> Int? {
  if @left().surface_depth() is some(depth) { return depth }
  known = @found.surface_depth() else earlier
  (try known) - @found.snow_depth_mm + @left().snow_depth_mm
}

const attometres_per_mm = 1_000 * attometres_per_micrometre

// How far a reset moved the stake's top, which it only did if the team gave it a new height.
spec fn stake_moved(reading: Reading) -> Int {
  if reading.found.stake_height_mm is some(was) and reading.reset?.stake_height_mm is some(now) {
    now - was
  } else {
    0
  }
}

pub spec fn has_height(reading: Reading) -> Bool { reading.found.stake_height_mm is not none }

pub spec fn sets_stake(reading: Reading) -> Bool { reading.reset?.stake_height_mm is not none }

// Whether every stake was read before it was redrilled or replaced, so that nothing went
// unmeasured.
spec fn loses_no_stake(readings: [Reading]) -> Bool {
  every reading in readings { has_height(reading) or not sets_stake(reading) }
}

spec fn snow_in(measured: Measurement) -> Int {
  measured.snow_depth_mm * (measured.snow_density_kg_m3 else 0)
}

spec fn surface_below(measured: Measurement) -> Int? {
  if measured.stake_height_mm is some(height) { height + measured.snow_depth_mm } else { none }
}

// How far a reset raised the surface that the snow is measured from.
spec fn buried_depth(reading: Reading) -> Int {
  reading.found.snow_depth_mm - (reading.reset else reading.found).snow_depth_mm
}

// The snow that was left under that surface.
spec fn buried_snow(reading: Reading) -> Int {
  snow_in(reading.found) - snow_in(reading.reset else reading.found)
}

// How far the surface was last known to be below the stake's top.
spec fn last_known_surface(readings: [Reading]) -> Int? {
  last = readings.last() else return none
  if sets_stake(last) { return surface_below(last.reset else last.found) }
  found = surface_below(last.found) else last_known_surface(readings[..readings.size - 1])
  if found is some(depth) { depth - buried_depth(last) } else { none }
}

// How far the last reading found the surface to have risen since it was last known.
spec fn measured_rise(readings: [Reading]) -> Int {
  last = readings.last() else return 0
  was = last_known_surface(readings[..readings.size - 1]) else return 0
  if surface_below(last.found) is some(now) { was - now } else { 0 }
}

// Where the last reading found that surface, or last knew it to be, above where the first did.
spec fn level_found(readings: [Reading]) -> Int {
  if readings.size < 2 { return 0 }
  level_found(readings[..readings.size - 1])
    + buried_depth(readings[readings.size - 2])
    + measured_rise(readings)
}

// Whether the surface ends where `readings[start]` found it, and all the snow that was buried since
// has melted. A reset that buries none has to leave the snow as it was.
spec fn melts_back_to(readings: [Reading], start: Int) -> Bool {
  0 <= start < readings.size
    and level_found(readings) == level_found(readings[..start + 1])
    and every i in start..readings.size - 1 {
      if buried_depth(readings[i]) > 0 {
        level_found(readings[..i + 1]) >= level_found(readings)
      } else {
        buried_depth(readings[i]) == 0 and buried_snow(readings[i]) == 0
      }
    }
}

// The water from level 0 up to this one, once these readings' resets have buried their layers. Each
// lies on the surface that its reading found, and replaces whatever was above that.
spec fn water_below(readings: [Reading], level: Int, ice_density: Density) -> Int {
  last = readings.last() else return layers.in_ice(level, ice_density)
  (earlier, bottom) = (readings[..readings.size - 1], level_found(readings))
  if buried_depth(last) > 0 and level > bottom {
    water_below(earlier, bottom, ice_density)
      + layers.in_layer(level - bottom, buried_depth(last), buried_snow(last), ice_density)
  } else {
    water_below(earlier, level, ice_density)
  }
}

// The water that was gained from the first of these readings to the last.
spec fn gained_attometres(readings: [Reading], ice_density: Density) -> Int {
  if readings.size < 2 { return 0 }
  earlier = readings[..readings.size - 1]
  previous = readings[readings.size - 2]
  snow = snow_in(readings[readings.size - 1].found) - snow_in(previous.reset else previous.found)
  gained_attometres(earlier, ice_density)
    + snow * attometres_per_micrometre
    + water_below(earlier, level_found(readings), ice_density)
    - water_below(earlier, level_found(earlier) + buried_depth(previous), ice_density)
}

// The same to the nearest millimetre, with halves going up.
pub spec fn gained_mm(readings: [Reading], ice_density: Density) -> Int {
  (gained_attometres(readings, ice_density) + attometres_per_mm / 2).floor_div(attometres_per_mm)
}

// What the gain is if there's only ice under the surface.
spec fn micrometres_on_ice(readings: [Reading], ice_density: Density) -> Int {
  if readings.size < 2 { return 0 }
  previous = readings[readings.size - 2]
  micrometres_on_ice(readings[..readings.size - 1], ice_density)
    + snow_in(readings[readings.size - 1].found)
    - snow_in(previous.reset else previous.found)
    + measured_rise(readings) * ice_density
}

// How much water these resets only measured anew, which is no gain or loss. That's none for one
// that buries a layer, or that leaves the snow as it was.
spec fn remeasured(readings: [Reading], ice_density: Density) -> Int {
  last = readings.last() else return 0
  (earlier, level) = (readings[..readings.size - 1], level_found(readings))
  remeasured(earlier, ice_density)
    + if buried_depth(last) > 0 {
      0
    } else {
      water_below(earlier, level + buried_depth(last), ice_density)
        - water_below(earlier, level, ice_density)
        - buried_snow(last) * attometres_per_micrometre
    }
}

// The difference between the water at the first reading and at the last, if that found the surface
// at this level.
spec fn between_ends(readings: [Reading], level: Int, ice_density: Density) -> Int {
  last = readings.last() else return 0
  earlier = readings[..readings.size - 1]
  (snow_in(last.found) - snow_in(readings[0].found)) * attometres_per_micrometre
    + water_below(earlier, level, ice_density)
    - remeasured(earlier, ice_density)
}

spec fn is_nearest(mm: Int, attometres: Int) -> Bool {
  -attometres_per_mm <= 2 * (mm * attometres_per_mm - attometres) <= attometres_per_mm
}

// Whether the changes' dates go from each reading to the next.
pub spec fn lie_between(changes: [Change], readings: [Reading]) -> Bool {
  changes.size == max(readings.size - 1, 0) and every i, change in changes {
    change.from == readings[i].date and change.to == readings[i + 1].date
  }
}

// Whether there's one change for each reading after the first, which is just what that reading adds
// to those before it. So no later reading has any part in it.
pub spec fn are_changes_of(changes: [Change], readings: [Reading], ice_density: Density) -> Bool {
  changes.size == max(readings.size - 1, 0) and every i, change in changes {
    change.from == readings[i].date
      and change.to == readings[i + 1].date
      and change.mm
        == gained_mm(readings[..i + 2], ice_density) - gained_mm(readings[..i + 1], ice_density)
  }
}

// The depths below the stake's top that were measured in a stretch, which starts as its first
// reading was left. They're all down to the surface that it starts with.
spec fn surface_depths(stretch: [Reading]) -> [Int] {
  last = stretch.last() else return []
  if stretch.size == 1 {
    return if last_known_surface(stretch) is some(depth) { [depth] } else { [] }
  }

  earlier = surface_depths(stretch[..stretch.size - 1])
  buried = stretch[1..stretch.size - 1].sum(reading => buried_depth(reading))
  if surface_below(last.found) is some(depth) { earlier + [depth + buried] } else { earlier }
}

// How far the surface was measured to rise over a stretch in which the stake isn't moved. Only its
// first and last heights count.
spec fn stretch_rise(stretch: [Reading]) -> Int {
  depths = surface_depths(stretch)
  if depths.is_empty() { 0 } else { depths[0] - depths[depths.size - 1] }
}

// Where the stretch that ends at `readings[end]` starts: where the stake was last set before it, or
// at the first reading.
spec fn stretch_start(readings: [Reading], end: Int) -> Int {
  claim 0 <= result <= max(end - 1, 0)

  if end <= 1 { return 0 }
  is_set = readings.get(end - 1) is some(previous) and sets_stake(previous)
  if is_set { end - 1 } else { stretch_start(readings, end - 1) }
}

// The rise up to `readings[end]`, as the sum of the stretches between settings of the stake.
spec fn by_stretches(readings: [Reading], end: Int) -> Int {
  decreases end

  if end <= 0 or end >= readings.size { return 0 }
  start = stretch_start(readings, end)
  by_stretches(readings, start) + stretch_rise(readings[start..end + 1])
}

// Returns the change from each reading to the next. The readings are in order of date.
pub fn changes(readings: [Reading], ice_density: Density) -> List<Change> {
  claim are_changes_of(result, readings, ice_density)
  claim result.sum(change => change.mm) == gained_mm(readings, ice_density)

  // However many readings lie between the first and the last, the changes add up to the difference
  // between those two, to the nearest millimetre and apart from resets. So no snow is counted
  // twice, no melt is lost, and rounding doesn't build up.
  claim if readings.first() is some(first)
      and readings.last() is some(last)
      and surface_below(first.found) is some(was)
      and surface_below(last.found) is some(now)
      and loses_no_stake(readings) {
    level = was - now + readings[..readings.size - 1].sum(reading => stake_moved(reading))
    is_nearest(result.sum(change => change.mm), between_ends(readings, level, ice_density))
  } by {
    heights_give_the_level(readings)
  }

  // With any mix of pits, heights and resets that's so too, going by the ends of each stretch.
  claim if not readings.is_empty() {
    level = by_stretches(readings, readings.size - 1)
      + readings[..readings.size - 1].sum(reading => buried_depth(reading))
    is_nearest(result.sum(change => change.mm), between_ends(readings, level, ice_density))
  }

  // Where no reset has buried any snow, every move of the surface counts as ice.
  claim if every reading in readings { buried_depth(reading) <= 0 } {
    result.sum(change => change.mm)
      == (micrometres_on_ice(readings, ice_density) + 500).floor_div(1_000)
  } by {
    gains_on_ice(readings, ice_density)
  }

  // Buried snow that has all melted has taken away just the water that it brought. So once the
  // surface is back where it was, only the snow on it has changed, apart from rounding.
  claim every start in 0..readings.size {
    if melts_back_to(readings, start) {
      snow = snow_in(readings[readings.size - 1].found) - snow_in(readings[start].found)
      -1_000 < result[start..].sum(change => change.mm) * 1_000 - snow < 1_000
    }
  } by {
    only_the_snow_is_gained(readings, start, ice_density)
    changes_run_up(result, readings, start, ice_density)
  }

  first = readings.first() else return []
  var surface_depth = first.surface_depth_left(none), ground = Ground(ice_density)
  var changes = List<Change>(), total_attometres = i128(0), total_mm = 0
  for i in 1..readings.size {
    invariant total_attometres == gained_attometres(readings[..i], ice_density)
    invariant total_mm == gained_mm(readings[..i], ice_density)
    invariant surface_depth == last_known_surface(readings[..i])
    invariant ground.ice_density == ice_density and ground.surface == level_found(readings[..i])
    invariant every level: Int {
      ground.water_below(level) == water_below(readings[..i - 1], level, ice_density)
    }

    invariant are_changes_of(changes, readings[..i], ice_density)

    previous = readings[i - 1]
    left = previous.left()
    ground.reset(
      previous.found.snow_depth_mm - left.snow_depth_mm,
      previous.found.snow_micrometres() - left.snow_micrometres(),
    )

    Reading { date, found, .. } = readings[i]
    snow_micrometres = found.snow_micrometres() - left.snow_micrometres()
    total_attometres += i128(snow_micrometres) * attometres_per_micrometre

    // A pit alone says nothing about the surface, whose move waits for the next stake height.
    if found.surface_depth() is some(depth) and surface_depth is some(earlier) {
      total_attometres += ground.rise(earlier - depth)
    }

    surface_depth = readings[i].surface_depth_left(surface_depth)

    // Rounding the running total, and not each change, keeps the errors from adding up.
    rounded = Int((total_attometres + attometres_per_mm / 2).floor_div(attometres_per_mm))
    changes.push(Change { from: previous.date, to: date, mm: rounded - total_mm })
    total_mm = rounded
  }

  proof only_the_ends_count(readings, ice_density)
  proof stretches_add_up(readings, readings.size - 1)
  changes
}
