// Photographs an imaginary coin or clay tablet on a dark cloth, under 48 lamps in four rings. The
// photographs have camera noise, cast shadows and glints.
import cli
import cores
import io
import math { tau }
import parallel
import random

// Writes a large capture to time the program on.
data Options {
  folder: cli.File,
  object: Object = :coin,
  depth: Depth = :color8,
  width: Side = 6000,
  height: Side = 4000,
}

Options is cli.Cli { folder as "FOLDER", object as "--object", depth as "--depth" }

type Side = Int where 8 <= it <= 20_000
type Depth = color8 | color16 | gray8

table Object | red: F64 | green: F64 | blue: F64 | polish: F64 {
  coin       | 0.52     | 0.30       | 0.11      | 0.8
  tablet     | 0.45     | 0.33       | 0.22      | 0.05
}

const elevations = [15.0, 32.0, 50.0, 68.0]
const lamps_in_ring = 12
const cloth = [0.012, 0.012, 0.016]

data Lamp { x: F64, y: F64, z: F64 }

fn lamp(number: Int) -> Lamp {
  elevation = elevations[number / lamps_in_ring]
  (around, above) =
    (tau * F64(number) / F64(lamps_in_ring) + elevation.to_radians(), elevation.to_radians())

  Lamp { x: around.cos() * above.cos(), y: around.sin() * above.cos(), z: above.sin() }
}

// A number from 0 to 1 for each point of a grid.
fn scatter(x: Int, y: Int) -> F64 {
  mixed = (u64.wrap(x) *% 0x9e37_79b9_7f4a_7c15) ^ (u64.wrap(y) *% 0xc2b2_ae3d_27d4_eb4f)
  F64(((mixed ^ (mixed >> 31)) *% 0xbf58_476d_1ce4_e5b9) >> 40) / F64(1 << 24)
}

fn ramp(t: F64) -> F64 {
  part = t.clamp(0.0, 1.0)
  part * part * (3.0 - 2.0 * part)
}

// Smooth hills from 0 to 1, about `size` pixels apart.
fn hills(x: Int, y: Int, size: Int) -> F64 {
  (column, row) = (x / size, y / size)
  (across, down) = (ramp(F64(x % size) / F64(size)), ramp(F64(y % size) / F64(size)))
  upper = scatter(column, row) * (1.0 - across) + scatter(column + 1, row) * across
  lower = scatter(column, row + 1) * (1.0 - across) + scatter(column + 1, row + 1) * across
  upper * (1.0 - down) + lower * down
}

// In pixels. The cloth is below 2.
fn height_at(options: Options, x: Int, y: Int) -> F64 {
  (u, v) = (2.0 * F64(x) / F64(options.width) - 1.0, 2.0 * F64(y) / F64(options.height) - 1.0)
  reach = if options.object is :coin { u.hypot(v) } else { (u.powi(6) + v.powi(6)).pow(1.0 / 6.0) }
  relief = match options.object {
    :coin => 30.0 * ramp(40.0 * (reach - 0.88))
      + 40.0 * hills(x, y, 400)
      + 12.0 * ramp(6.0 * (hills(x, y, 90) - 0.6))
    :tablet => 300.0 * (1.0 - reach * reach) - 25.0 * ramp(4.0 * (hills(x, y, 60) - 0.62))
  }

  0.6 * hills(x, y, 5) + ramp(60.0 * (0.97 - reach)) * (80.0 + relief)
}

// Sweeps away from the lamp, carrying along the height below which all is in shadow.
fn find_shadows(options: Options, heights: [F32], toward: Lamp) -> List<Bool> {
  is_sideways = toward.x.abs() > toward.y.abs()
  (along, aside) = if is_sideways { (toward.x, -toward.y) } else { (-toward.y, toward.x) }
  (lines, size) = if is_sideways {
    (options.width, options.height)
  } else {
    (options.height, options.width)
  }

  (slant, drop) = ((aside / along).abs(), toward.z / along.abs())
  var shadows = List.filled(heights.size, false)
  var tops = List.filled(size, 0.0), next = List.filled(size, 0.0)
  for step in 0..lines {
    line = if along > 0.0 { lines - 1 - step } else { step }
    for i in 0..size {
      at = if is_sideways { i * options.width + line } else { line * options.width + i }
      beside = (if aside > 0.0 { i + 1 } else { i - 1 }).clamp(0, size - 1)
      top = tops[i] * (1.0 - slant) + tops[beside] * slant - drop
      shadows[at] = top > F64(heights[at]) + 0.3
      next[i] = max(top, F64(heights[at]))
    }

    swap(edit tops, edit next)
  }

  shadows
}

fn photograph(options: Options, heights: [F32], number: Int) -> List<u8> {
  (width, height, object, toward) = (options.width, options.height, options.object, lamp(number))
  shadows = find_shadows(options, heights, toward)
  halfway_length = (2.0 + 2.0 * toward.z).sqrt()
  levels = List.filled_by(1 << 14, i => 255.0 * (F64(i) / F64(1 << 13)).pow(1.0 / 2.2))
  (magic, white) = (
    if options.depth is :gray8 { "P5" } else { "P6" },
    if options.depth is :color16 { 65535 } else { 255 },
  )

  var file = "{magic}\n{width} {height}\n{white}\n".into_bytes(), rng = random.new(u64(number))
  for y in 0..height {
    for x in 0..width {
      at = y * width + x
      right = F64(heights[at - Int(x > 0)] - heights[at + Int(x < width - 1)]) / 2.0
      up = F64(heights[at + width * Int(y < height - 1)] - heights[at - width * Int(y > 0)]) / 2.0
      length = (right * right + up * up + 1.0).sqrt()
      facing = (right * toward.x + up * toward.y + toward.z) / length
      is_lit = facing > 0.0 and not shadows[at]
      is_cloth = heights[at] < 2.0
      glint = object.polish * ((facing + 1.0 / length) / halfway_length).powi(120)
      stain = 0.75 + 0.5 * hills(x + 7000, y, 250)
      color = if is_cloth { cloth } else { [object.red * stain, object.green, object.blue] }
      for part in color[..if options.depth is :gray8 { 1 } else { 3 }] {
        light =
          0.01 * part + (if is_lit { part * facing + F64(Int(not is_cloth)) * glint } else { 0.0 })
        noise = 4.0 * (rng.float() - rng.float())
        level = levels[(light * F64(1 << 13)).to_int_clamped(0, levels.size - 1)] + noise
        sample = (level * F64(white / 255) + 0.5).to_int_clamped(0, white)
        if white > 255 { file.put_be16(u16(sample)) } else { file.push(u8(sample)) }
      }
    }
  }

  file
}

fn main() -> u8 {
  options = cli.read<Options>("make_capture") catch e { return cli.report(e) }
  folder = options.folder.path()
  heights = parallel.filled_by(options.width * options.height, at => {
    F32(height_at(options, at % options.width, at / options.width))
  })

  io.make_folders(folder)
  numbers = List.filled_by(elevations.size * lamps_in_ring, number => number)
  lines = cores.map(numbers, number => {
    io.save("{folder}/{number}.pnm", photograph(options, heights, number))
    toward = lamp(number)
    "{number}.pnm {toward.x.to_fixed(5)} {toward.y.to_fixed(5)} {toward.z.to_fixed(5)}\n"
  })

  io.save("{folder}/lamps.lp", "{lines.size}\n{lines.join("")}")
  0
}
