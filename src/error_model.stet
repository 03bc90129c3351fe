// What the report's numbers mean, a pixel at a time and in exact arithmetic. None of this is built.
// measure.stet is proved to work them out.
import ./pixels { Extent, Samples }
import ./shading { Light }
import ./tile_format as format

// A tile's bytes, and the photographs that they're compared with, each under its lamp's light.
pub spec data Comparison {
  packed: List<u8>,
  bits: Int,
  extent: Extent,
  samples: Samples,
  lights: List<Light>,
}

pub spec fn Comparison.is_inside(self, at: Int) -> Bool {
  0 <= at < 256 and at % 16 < @extent.width and at / 16 < @extent.height
}

pub spec fn Comparison.flag_count(self, flag: Int, end: Int) -> Int {
  range_list(0, end).count(at => @is_inside(at) and format.pixel(@packed, @bits, at).flags == flag)
}

// How far a photograph is from what `show` draws, in one color of one pixel.
pub spec fn Comparison.gap(self, lamp: Int, color: Int, at: Int) -> Int {
  opaque

  has_lamp = 0 <= lamp < min(@lights.size, @samples.photographs.size)
  if not (has_lamp and 0 <= color < 3 and @is_inside(at)) { return 0 }
  drawn = shading.level_of(format.pixel(@packed, @bits, at), @lights[lamp].weights, color)
  (drawn - @samples.level(lamp, color, at)).abs()
}

pub spec fn Comparison.squares_of(self, lamp: Int, color: Int, end: Int) -> Int {
  range_list(0, end).sum(at => @gap(lamp, color, at) * @gap(lamp, color, at))
}

pub spec fn Comparison.squares(self, lamp: Int) -> Int {
  @squares_of(lamp, 0, 256) + @squares_of(lamp, 1, 256) + @squares_of(lamp, 2, 256)
}

pub spec fn Comparison.is_within(self, lamp: Int, limit: Int) -> Bool {
  every color in 0..3 {
    every at in 0..256 { @gap(lamp, color, at) <= limit }
  }
}

pub spec fn Comparison.has_gap(self, lamp: Int, size: Int) -> Bool {
  any color in 0..3 {
    any at in 0..256 { @gap(lamp, color, at) == size }
  }
}

pub spec fn is_worst(worst: Int, compared: [Comparison], lamp: Int) -> Bool {
  (every tile in compared { tile.is_within(lamp, worst) })
    and (worst == 0 or any tile in compared { tile.has_gap(lamp, worst) })
}
