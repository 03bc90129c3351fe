// The direction that light comes from, in the fixed-point form that relighting uses.

// A component of a unit vector counts in steps of 2^-14.
pub const component_bits = 14
pub const unit = 1 << component_bits

pub type Component = Int where -unit <= it <= unit

// A unit vector toward the light, with u to the right, v to the top and w toward the camera. For a
// very low lamp, u and v are too coarse to tell w.
pub data Direction { u: Component, v: Component, w: Component }

// Takes a vector of any length. Returns none if it has no direction, or points behind the object.
pub fn from_vector(x: F64, y: F64, z: F64) -> Direction? {
  if not [x, y, z].all(part => part.is_finite()) or z < 0.0 { return none }
  longest = max(max(x.abs(), y.abs()), z)
  if longest == 0.0 { return none }

  // Dividing by the longest part first keeps the squares from overflowing or vanishing.
  (right, up, out) = (x / longest, y / longest, z / longest)
  length = (right * right + up * up + out * out).sqrt()
  Direction {
    u: to_component(right / length),
    v: to_component(up / length),
    w: to_component(out / length),
  }
}

// Takes degrees: the azimuth counterclockwise from the right, and the elevation above the table.
pub fn from_angles(azimuth: F64, elevation: F64) -> Direction? {
  if not (0.0 <= elevation <= 90.0) { return none }
  (around, above) = (azimuth.to_radians(), elevation.to_radians())
  from_vector(around.cos() * above.cos(), around.sin() * above.cos(), above.sin())
}

// A direction as it's typed on the command line: AZIMUTH,ELEVATION or X,Y,Z.
pub type Typed { spelling: Text, pub readonly direction: Direction }

pub Typed is Shown {
  fn text(self) -> Text { @spelling }
}

pub Typed is FromText {
  misfit = "must be AZIMUTH,ELEVATION in degrees or X,Y,Z, and not below the table"

  fn read(text: Str) -> Typed? {
    direction = match text.split(',').map(part => part.trim().to_float()) {
      [some(azimuth), some(elevation)] => from_angles(azimuth, elevation)
      [some(x), some(y), some(z)] => from_vector(x, y, z)
      else => none
    }

    Typed { spelling: text, direction: try direction }
  }
}

fn to_component(part: F64) -> Component {
  (part * F64(unit)).round().to_int(-unit, unit) else panic("a unit vector's parts are at most 1")
}

test "a vector's length doesn't matter" (exponent: i8) {
  scale = F64(10).powi(2 * Int(exponent))
  expect from_vector(3.0 * scale, 0.0, 4.0 * scale) == Direction { u: 9830, v: 0, w: 13107 }
}

test "any three numbers give a direction on the unit disc, or none" (x: F64, y: F64, z: F64) {
  if from_vector(x, y, z) is some(d) { expect d.u * d.u + d.v * d.v <= (unit + 1) * (unit + 1) }
}

expect from_vector(0.0, 0.0, 0.0) is none
expect from_vector(1.0, 0.0, -0.1) is none
expect from_vector(F64.infinity(), 0.0, 1.0) is none
expect from_angles(90.0, 60.0) == Direction { u: 0, v: unit / 2, w: 14189 }
expect from_angles(180.0, 0.0) == Direction { u: -unit, v: 0, w: 0 }
expect from_angles(0.0, 91.0) is none
