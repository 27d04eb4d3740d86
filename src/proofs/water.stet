// The lemmas behind the claims in water.stet.
part of water

proof fn stretches_add_up(readings: [Reading], end: Int, ice_density: Density) {
  require 0 <= end < readings.size
  claim gained_micrometres(readings[..end + 1], ice_density)
    == by_stretches(readings, end, ice_density)
  claim if end > 0 and readings[end].reset is none {
    last_known_ice(readings[..end + 1])
      == ice_depths(readings[stretch_start(readings, end)..end + 1]).last()
  }

  if end > 0 { stretches_add_up(readings, end - 1, ice_density) }
}
