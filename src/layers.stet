// What lies under the surface that a site's snow is measured from: ice, and the layers of snow that
// resets have buried in it. A level is in millimetres above where that surface began.
//
// Part of a layer needn't hold a whole number of micrometres of water, so amounts here are in
// attometres. That's fine enough that rounding 40,000 such parts can't build up.
import ./water { Density }

pub const attometres_per_micrometre = 1_000_000_000_000

// `below` is the water up to its bottom.
data Layer { bottom: Int, thickness: Int, micrometres: Int, below: i128 } where thickness > 0

// The layers go from the lowest up, and each hides what earlier ones had above its bottom. One that
// has melted stays listed, since the surface may rise through its levels again.
pub type Ground {
  pub readonly ice_density: Density,
  pub readonly surface: Int,
  layers: List<Layer>,
}
  claim every i in 1..@layers.size { @layers[i - 1].bottom < @layers[i].bottom }

pub fn Ground.new(ice_density: Density) -> Ground {
  claim result.ice_density == ice_density and result.surface == 0
  claim every level: Int { result.water_below(level) == in_ice(level, ice_density) }

  Ground { ice_density, surface: 0, layers: [] }
}

pub spec fn in_ice(height: Int, ice_density: Density) -> Int {
  height * ice_density * attometres_per_micrometre
}

// The water in the first `height` millimetres from a layer's bottom. The layer's own is spread
// evenly, and past its top is ice. A part is rounded up, so that an exact half still goes up.
pub spec fn in_layer(height: Int, thickness: Int, micrometres: Int, ice_density: Density) -> Int {
  whole = micrometres * attometres_per_micrometre
  if 0 < height < thickness {
    (whole * height).ceil_div(thickness)
  } else {
    whole + in_ice(height - thickness, ice_density)
  }
}

// The water from level 0 up to this one, which counts against it if the level is lower.
pub spec fn Ground.water_below(self, level: Int) -> Int {
  at = @layers.find_last_where(layer => layer.bottom < level)
    else return in_ice(level, @ice_density)
  Layer { bottom, thickness, micrometres, below } = @layers[at]
  below + in_layer(level - bottom, thickness, micrometres, @ice_density)
}

fn Ground.count_under_surface(self) -> Int {
  @layers.partition_point(layer => layer.bottom < @surface)
}

fn Ground.water(self) -> i128 {
  claim result == @water_below(@surface)

  ice = i128(@ice_density) * attometres_per_micrometre
  layer = @layers[..@count_under_surface()].last() else return ice * @surface
  height = @surface - layer.bottom
  whole = i128(layer.micrometres) * attometres_per_micrometre
  layer.below
    + if height < layer.thickness {
      (whole * height + layer.thickness - 1).floor_div(layer.thickness)
    } else {
      whole + ice * (height - layer.thickness)
    }
}

// The surface was measured this much higher, or lower. Returns the water that was gained.
pub fn Ground.rise(edit self, mm: Int) -> i128 {
  claim @surface == old @surface + mm and @ice_density == old @ice_density
  claim every level: Int { @water_below(level) == (old self).water_below(level) }
  claim result == @water_below(@surface) - @water_below(old @surface)

  was = @water()
  @surface += mm
  @water() - was
}

// The team began to measure from a surface that's this much higher, or lower. If it's higher, that
// buries a layer with this much water.
pub fn Ground.reset(edit self, mm: Int, micrometres: Int) {
  claim @surface == old @surface + mm and @ice_density == old @ice_density
  claim every level: Int {
    @water_below(level)
      == if mm > 0 and level > old @surface {
        (old self).water_below(old @surface)
          + in_layer(level - old @surface, mm, micrometres, @ice_density)
      } else {
        (old self).water_below(level)
      }
  }

  if mm > 0 {
    layer = Layer { bottom: @surface, thickness: mm, micrometres, below: @water() }
    @layers.truncate(@count_under_surface())
    @layers.push(layer)
  }

  @surface += mm
}
