import random
import system { FakeDisk }
import ./basis
import ./netpbm { Dimensions }
import ./rigs

const width = 53
const height = 19

// The photographs take turns being in color, gray and 16-bit color.
fn disk_with_photographs() -> FakeDisk {
  var disk = FakeDisk.new(), rng = random.new(1)
  for i in 0..9 {
    (format, white, pixel_size) = [("P6", 255, 3), ("P5", 255, 1), ("P6", 65535, 6)][i % 3]
    disk.files["coin/{i}.ppm"] = "{format} {width} {height} {white}\n".into_bytes()
      + List.filled_by(width * height * pixel_size, _ => u8(100 + rng.below(30)))
  }

  disk
}

with Fs, Disk, FileInfo, FileControl = disk_with_photographs()

fn pack_in_stretches(stretch_size: Size) -> (List<u8>, Text) {
  directions = rigs.rings(9)
  rig = List.filled_by(9, i => Lamp { photograph: "{i}.ppm", direction: directions[i] })
  header = Header {
    dimensions: Dimensions { width, height },
    bits: 32,
    basis: basis.determine(directions),
  }

  var sink = Sink.in_memory()
  report =
    pack(capture.open("coin", rig), rig, header, Settings { black: 8, stretch_size }, edit sink)
  (sink.held, report.text())
}

test "the size of a stretch changes nothing" {
  expect pack_in_stretches(each(1, 12_000, 20_000)) == pack_in_stretches(1 << 20)
}

test "the first bad sample is the one that's named, whichever a core comes to first" {
  for (name, at) in [(1, 17 * width), (4, width - 1), (7, 0)] {
    var samples = List.filled(width * height, u8(5))
    samples[at] = 10
    Fs.files["coin/{name}.ppm"] = "P5 {width} {height} 9\n".into_bytes() + samples
  }

  expect pack_in_stretches(each(1, 1 << 20)) fails capture.Unusable { name: "4.ppm", .. }
}
