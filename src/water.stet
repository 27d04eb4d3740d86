// Turns a stake's readings into changes of water equivalent.
//
// "The surface" is what the snow is measured down to, which is ice or an old summer's snow, and
// layers.stet knows what lies under it. A stake is frozen in, so its top is a fixed mark, and the
// surface is below that by the stake's height plus the snow's depth. The water at the stake changes
// as the surface moves, and as the snow comes and goes. A millimetre at 1 kg/m³ is a micrometre of
// water.
import json { Json }
import ./calendar { FieldDate }
import ./layers { attometres_per_micrometre, Ground }

part specs/water, proofs/water

// How far the stake stands out of the snow, or the bare surface. It's negative if it's buried.
pub type Height = Int where -100_000 <= it <= 100_000
pub type Depth = Int where 0 <= it <= 100_000
pub type Density = Int where 1 <= it <= 1_000

// A snow pit by itself has no stake height.
pub data Measurement is Json {
  stake_height_mm: Height?,
  snow_depth_mm: Depth,
  snow_density_kg_m3: Density?,
} where snow_depth_mm == 0 or snow_density_kg_m3 is not none, "needs a density for its snow"

// If the team redrilled the stake, or began to measure snow from a new surface, `reset` is what
// they measured afterward. The next change starts from that. A reset with no height leaves the
// stake where it was.
pub data Reading { date: FieldDate, found: Measurement, reset: Measurement? = none }

pub data Change { from: FieldDate, to: FieldDate, mm: Int }

// The stake as the team left it.
fn Reading.left(self) -> Measurement { @reset else @found }

fn Measurement.snow_micrometres(self) -> Int {
  if @snow_density_kg_m3 is some(density) { @snow_depth_mm * density } else { 0 }
}

// How far the surface is below the stake's top.
fn Measurement.surface_depth(self) -> Int? { (try @stake_height_mm) + @snow_depth_mm }

// The same as the team left it, given what was known before they came. They may have moved the
// surface and not the stake.
fn Reading.surface_depth_left(self, earlier: Int?) -> Int? {
  if @left().surface_depth() is some(depth) { return depth }
  known = @found.surface_depth() else earlier
  (try known) - @found.snow_depth_mm + @left().snow_depth_mm
}

const attometres_per_mm = 1_000 * attometres_per_micrometre

// Returns the change from each reading to the next. The readings are in order of date.
// specs/water.stet has each claim's terms, under the words that its comment begins with.
pub fn changes(readings: [Reading], ice_density: Density) -> List<Change> {
  // The gain, reading by reading.
  claim are_changes_of(result, readings, ice_density)
  claim result.sum(change => change.mm) == gained_mm(readings, ice_density)

  // Only the ends count. With any mix of pits, heights and resets, the changes add up to the
  // difference between the first reading and the last, to the nearest millimetre and apart from
  // resets. So no snow is counted twice, and rounding doesn't build up. The surface's level comes
  // from the first and last heights of each stretch between settings of the stake.
  claim if not readings.is_empty() {
    level = by_stretches(readings, readings.size - 1)
      + readings[..readings.size - 1].sum(reading => buried_depth(reading))
    is_nearest(result.sum(change => change.mm), between_ends(readings, level, ice_density))
  }

  // The stretches join up. The claim above adds up whatever each stretch measured, and so allows
  // for melt that's in none of them, as when a stake is lost. This one adds that if no stake was
  // lost, no melt is. The level then follows from the first reading, the last, and how far the
  // stake's top was moved, with no need of the stretches or of how much snow was buried.
  claim if readings.first() is some(first)
      and readings.last() is some(last)
      and surface_below(first.found) is some(was)
      and surface_below(last.found) is some(now)
      and loses_no_stake(readings) {
    level = was - now + readings[..readings.size - 1].sum(reading => stake_moved(reading))
    is_nearest(result.sum(change => change.mm), between_ends(readings, level, ice_density))
  } by {
    heights_give_the_level(readings)
  }

  // With no layers, it's all ice. Every move of the surface then counts at the ice's density.
  claim if every reading in readings { buried_depth(reading) <= 0 } {
    result.sum(change => change.mm)
      == (micrometres_on_ice(readings, ice_density) + 500).floor_div(1_000)
  } by {
    gains_on_ice(readings, ice_density)
  }

  // Melted snow takes what it brought. So once the surface is back where it was before any snow was
  // buried, only the snow on it has changed, apart from rounding.
  claim every start in 0..readings.size {
    if melts_back_to(readings, start) {
      snow = snow_in(readings[readings.size - 1].found) - snow_in(readings[start].found)
      -1_000 < result[start..].sum(change => change.mm) * 1_000 - snow < 1_000
    }
  } by {
    only_the_snow_is_gained(readings, start, ice_density)
    changes_run_up(result, readings, start, ice_density)
  }

  first = readings.first() else return []
  var surface_depth = first.surface_depth_left(none), ground = Ground(ice_density)
  var changes = List<Change>(), total_attometres = i128(0), total_mm = 0
  for i in 1..readings.size {
    invariant total_attometres == gained_attometres(readings[..i], ice_density)
    invariant total_mm == gained_mm(readings[..i], ice_density)
    invariant surface_depth == last_known_surface(readings[..i])
    invariant ground.ice_density == ice_density and ground.surface == level_found(readings[..i])
    invariant every level: Int {
      ground.water_below(level) == water_below(readings[..i - 1], level, ice_density)
    }

    invariant are_changes_of(changes, readings[..i], ice_density)

    previous = readings[i - 1]
    left = previous.left()
    ground.reset(
      previous.found.snow_depth_mm - left.snow_depth_mm,
      previous.found.snow_micrometres() - left.snow_micrometres(),
    )

    Reading { date, found, .. } = readings[i]
    snow_micrometres = found.snow_micrometres() - left.snow_micrometres()
    total_attometres += i128(snow_micrometres) * attometres_per_micrometre

    // A pit alone says nothing about the surface, whose move waits for the next stake height.
    if found.surface_depth() is some(depth) and surface_depth is some(earlier) {
      total_attometres += ground.rise(earlier - depth)
    }

    surface_depth = readings[i].surface_depth_left(surface_depth)

    // Rounding the running total, and not each change, keeps the errors from adding up.
    rounded = Int((total_attometres + attometres_per_mm / 2).floor_div(attometres_per_mm))
    changes.push(Change { from: previous.date, to: date, mm: rounded - total_mm })
    total_mm = rounded
  }

  proof only_the_ends_count(readings, ice_density)
  proof stretches_add_up(readings, readings.size - 1)
  changes
}
