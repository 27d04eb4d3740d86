import ./fraction { Fraction }
import ./helpers { bare, days_after, snow }

// The changes between these pairs of what was found and what it was reset to, on ice of 900 kg/m³.
fn amounts(visits: [(Measurement, Measurement?)]) -> List<Int> {
  var readings = List<Reading>()
  for i, (found, reset) in visits {
    readings.push(Reading { date: days_after("2000-01-01", i), found, reset })
  }

  changes(readings, 900).map(change => change.mm)
}

fn without_resets(found: [Measurement]) -> List<Int> {
  amounts(found.map(each_one => (each_one, none)))
}

test "it takes two readings to make a change" {
  expect without_resets([]).is_empty() and without_resets([bare(500)]).is_empty()
}

test "melted ice counts at the ice's density" {
  expect without_resets([bare(500), bare(2_500)]) == [-1_800]
}

test "snow counts at its own density, and is taken off again as it melts" {
  expect without_resets([bare(3_000), snow(2_000, 400, height: 1_000), bare(4_000)])
    == [800, -1_700]
}

test "snow that settles is no loss" {
  expect without_resets([snow(2_000, 300, height: 1_000), snow(1_500, 400, height: 1_500)]) == [0]
}

test "a buried stake has a negative height" {
  expect without_resets([bare(1_000), snow(1_500, 400, height: -500)]) == [600]
}

test "a pit alone measures the snow, and the ice waits for the next stake height" {
  expect without_resets([bare(1_000), snow(3_000, 400), bare(2_000)]) == [1_200, -2_100]
  expect without_resets([snow(1_000, 400), bare(2_000), bare(3_000)]) == [-400, -900]
}

test "redrilling a stake is no change" {
  expect amounts([(bare(500), none), (bare(4_500), bare(200)), (bare(1_200), none)])
    == [-3_600, -900]
}

test "snow that's left under a new summer surface stays counted, once" {
  expect amounts([(snow(0, 500), none), (snow(1_000, 550), snow(0, 550)), (snow(800, 500), none)])
    == [550, 400]
}

test "a stake that replaces a lost one isn't compared with it" {
  expect amounts([(bare(5_000), none), (snow(0, 400), bare(100)), (bare(1_100), none)]) == [0, -900]
}

test "a reset with no height leaves the stake where it was" {
  visits: List<(Measurement, Measurement?)> = [
    (bare(500), none),
    (bare(1_500), snow(0, 400)),
    (bare(3_000), none),
    (bare(4_000), none),
  ]
  expect amounts(visits) == [-900, -1_350, -900]
}

test "a first reading's height counts, though its reset has none" {
  expect amounts([(snow(1_000, 500, height: 500), snow(0, 500)), (bare(2_500), none)]) == [-1_400]
}

test "half a millimetre is rounded up, whether it's gained or lost" {
  expect without_resets([bare(5), bare(0)]) == [5] and without_resets([bare(0), bare(5)]) == [-4]
}

test "rounding doesn't build up" {
  // Each step is 0.9 mm of water, so rounding each would give 1,000.
  expect without_resets(List.filled_by(1_001, i => bare(i))).sum() == -900
}

const new_surface = bare(none)

test "layers lie on one another through a redrilling, and a rise within one counts as it does" {
  expect amounts([
    (bare(3_000), none),
    (snow(1_000, 600, height: 2_000), bare(4_000)),
    (snow(500, 400, height: 3_500), new_surface),
    (bare(4_200), none),
    (bare(4_100), none),
    (bare(5_500), none),
  ]) == [600, 200, -320, 60, -990]
}

test "a reset may bury part of the snow, and a pit's layer replaces what had melted of that" {
  expect amounts([
    (bare(2_000), none),
    (snow(1_000, 500, height: 1_000), snow(400, 200)),
    (bare(1_700), none),
    (snow(500, 400), new_surface),
    (bare(2_000), none),
  ]) == [500, -290, 200, -410]
}

test "a thin layer replaces all of an earlier one above its bottom, so ice lies over it" {
  expect amounts([
    (snow(1_000, 500, height: 1_000), new_surface),
    (snow(100, 200, height: 1_900), new_surface),
    (bare(1_000), none),
  ]) == [-480, 810]
}

test "a layer outlasts a lost stake, and one that was never there" {
  expect amounts([
    (snow(1_000, 500, height: 0), new_surface),
    (new_surface, bare(7)),
    (bare(2_007), none),
  ]) == [0, -1_400]
  expect amounts([(snow(1_000, 500), new_surface), (bare(7), none), (bare(2_007), none)])
    == [0, -1_400]
}

test "a layer that's measured as snow again isn't taken away twice" {
  expect amounts([
    (bare(2_000), none),
    (snow(1_000, 500, height: 1_000), new_surface),
    (bare(1_000), snow(1_000, 500)),
    (bare(3_000), none),
  ]) == [500, 0, -1_400]
}

test "a layer takes away just what it brought, though its density isn't a whole number" {
  // That's 100 mm of water in 30,000 mm, which melts in thirds.
  expect amounts([
    (snow(40_000, 10, height: 0), snow(10_000, 30)),
    (snow(10_000, 30, height: 10_000), none),
    (snow(10_000, 30, height: 20_000), none),
    (snow(10_000, 30, height: 30_000), none),
  ]) == [-33, -34, -33]
}

test "rounding doesn't build up over the remains of many layers, and an exact half goes up" {
  // Each time, 3 mm with a micrometre of water are buried, and two of them melt.
  var visits = List<(Measurement, Measurement?)>()
  for i in 0..=4_500 { visits.push((snow(4, 1, height: -i), snow(1, 3))) }
  expect amounts(visits).sum() == 2 and amounts(visits[..4_500]).sum() == 1
}

// The snow and the surface's depth, as they'd be if they were still measured from an earlier
// surface.
data Sounding { snow_micrometres: Int, surface_depth: Int? }

fn sounding(found: Measurement, buried_depth: Int = 0, buried_micrometres: Int = 0) -> Sounding {
  Sounding {
    snow_micrometres: found.snow_depth_mm * (found.snow_density_kg_m3 else 0) + buried_micrometres,
    surface_depth: found.stake_height_mm.map(height => height + found.snow_depth_mm + buried_depth),
  }
}

// The exact change while the stake isn't moved, which only depends on the ends.
fn stretch_micrometres(stretch: [Sounding]) -> Int {
  depths = stretch.filter_map(each_one => each_one.surface_depth)
  stretch[stretch.size - 1].snow_micrometres
    - stretch[0].snow_micrometres
    + if depths.is_empty() { 0 } else { (depths[0] - depths[depths.size - 1]) * 900 }
}

// What was found and what it was reset to, swapped if the reset would bury a layer.
fn burying_nothing(found: Measurement, reset: Measurement?) -> (Measurement, Measurement?) {
  if reset is some(fresh) and fresh.snow_depth_mm < found.snow_depth_mm {
    (fresh, found)
  } else {
    (found, reset)
  }
}

test "with no layers, each total is that of the stretches between settings of the stake" (
  first: Measurement,
  drawn: List<(Measurement, Measurement?)>,
) {
  later = drawn.map(((found, reset)) => burying_nothing(found, reset))
  var visits: List<(Measurement, Measurement?)> = [(first, none)]
  visits.extend(later)
  found_amounts = amounts(visits)
  var stretch: List<Sounding> = [sounding(first)], finished = 0
  var buried_depth = 0, buried_micrometres = 0
  for i, (found, reset) in later {
    stretch.push(sounding(found, buried_depth, buried_micrometres))
    exact = finished + stretch_micrometres(stretch)
    expect (found_amounts[..i + 1].sum() * 1_000 - exact).abs() <= 500
    fresh = reset else continue
    if fresh.stake_height_mm is none {
      buried_depth += found.snow_depth_mm - fresh.snow_depth_mm
      buried_micrometres += sounding(found).snow_micrometres - sounding(fresh).snow_micrometres
    } else {
      finished = exact
      stretch = [sounding(fresh)]
      buried_depth = 0
      buried_micrometres = 0
    }
  }
}

// What's left of a layer is from `bottom` to `top`.
data Remains { bottom: Int, top: Int, thickness: Int, micrometres: Int }

// This follows "Buried snow" in README.md, and the lines on pits and lost stakes in NOTES.md. It
// rounds nothing until it compares.
test "with any readings, each total is the exact one of a model that keeps every layer" (
  visits: List<(Measurement, Measurement?)>,
) {
  found_amounts = amounts(visits)
  var buried = List<Remains>(), surface = 0, stake_top: Int? = none, exact_mm = Fraction.zero()
  for i, (found, reset) in visits {
    if i > 0 {
      snow_left = sounding(visits[i - 1].1 else visits[i - 1].0).snow_micrometres
      exact_mm = exact_mm.plus(sounding(found).snow_micrometres - snow_left, 1_000)
    }

    if sounding(found).surface_depth is some(depth) {
      now = (stake_top else surface + depth) - depth
      (low, high, sign) = (min(surface, now), max(surface, now), (now - surface).sign())
      var in_ice = high - low
      for layer in buried {
        overlap = max(min(high, layer.top) - max(low, layer.bottom), 0)
        exact_mm = exact_mm.plus(sign * overlap * layer.micrometres, layer.thickness * 1_000)
        in_ice -= overlap
      }

      exact_mm = exact_mm.plus(sign * in_ice * 900, 1_000)
      surface = now
      stake_top = now + depth
    }

    expect found_amounts[..i].sum() == exact_mm.rounded()
    fresh = reset else continue
    thickness = found.snow_depth_mm - fresh.snow_depth_mm
    if thickness > 0 {
      for edit layer in buried { layer.top = min(layer.top, surface) }
      micrometres = sounding(found).snow_micrometres - sounding(fresh).snow_micrometres
      buried.push(Remains { bottom: surface, top: surface + thickness, thickness, micrometres })
    }

    surface += thickness
    if sounding(fresh).surface_depth is some(depth) { stake_top = surface + depth }
  }
}

// The ranges keep a dozen visits' heights within a Height.
type Millimetres = Int where 0 <= it <= 1_000

// What happens at a site up to a visit, and what the team does there.
data Fieldwork {
  melted: Millimetres,  // from under the surface
  snow_depth: Millimetres,
  snow_density: Density,
  reads_stake: Bool,
  redrills_to: Millimetres?,
  starts_new_surface: Bool,
  repeats_height: Bool,  // in the reset, though the stake hasn't moved
}

type Study = List<Fieldwork> where it.size <= 12

// This follows the site itself, in levels above a fixed mark, and knows how much water is there. It
// keeps the density of each millimetre of buried snow, and under that is ice. What melts is put off
// until the stake is read, since a layer is taken to lie where the surface was last known.
test "at each stake height, the total is the water that the site really gained" (study: Study) {
  var stake_top = 0, surface = 0, under_surface_micrometres = 0
  var buried = List<Density>(), to_melt = 0
  var visits: List<(Measurement, Measurement?)> = [(bare(0), none)]
  for work in study {
    is_read = work.reads_stake or work.redrills_to is not none or work.repeats_height
    to_melt += work.melted
    if is_read {
      for _ in 0..to_melt { under_surface_micrometres -= buried.pop() else 900 }
      surface -= to_melt
      to_melt = 0
    }

    snow_micrometres = work.snow_depth * work.snow_density
    gained = under_surface_micrometres + snow_micrometres
    snow_top = surface + work.snow_depth
    found =
      snow(work.snow_depth, work.snow_density, if is_read { stake_top - snow_top } else { none })

    if work.redrills_to is some(height) { stake_top = snow_top + height }
    if work.starts_new_surface {
      surface = snow_top
      under_surface_micrometres += snow_micrometres
      buried.grow_by(work.snow_depth, work.snow_density)
    }

    gives_height = work.redrills_to is not none or work.repeats_height
    left = snow(
      snow_top - surface,
      work.snow_density,
      if gives_height { stake_top - snow_top } else { none },
    )
    visits.push((found, if gives_height or work.starts_new_surface { left } else { none }))
    if is_read { expect (amounts(visits).sum() * 1_000 - gained).abs() <= 500 }
  }
}
