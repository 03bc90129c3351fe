// The photographs of one object. Together they may be larger than memory, so they're kept open and
// read a band at a time.
import io
import ./lamps { Lamp }
import ./netpbm { Dimensions }
import ./packed
import ./pixels { lanes }

pub type Unusable { name: Text, problem: Text }

Unusable is Shown {
  fn text(self) -> Text { "{@name}: {@problem}" }
}

pub type Photograph { name: Text, file: io.File, header: netpbm.Header }

pub type Capture { pub readonly dimensions: Dimensions, pub readonly photographs: List<Photograph> }

pub fn path_of(lamp: Lamp, folder: Path) -> Path {
  folder.inside(lamp.photograph)
    else fail Unusable { name: lamp.photograph, problem: "it isn't a name inside the folder" }
}

pub fn open(folder: Path, rig: [Lamp]) -> Capture {
  require rig.size > 0

  photographs = rig.map(lamp => open_photograph(lamp.photograph, path_of(lamp, folder)))
  dimensions = photographs[0].header.dimensions
  if photographs.first_where(other => other.header.dimensions != dimensions) is some(odd) {
    problem = "it's {odd.header.dimensions}, but {photographs[0].name} is {dimensions}"
    fail Unusable { name: odd.name, problem }
  }

  Capture { dimensions, photographs }
}

fn open_photograph(name: Str, path: Path) -> Photograph {
  file = io.open(path)
  header = read_header(file) catch netpbm.Invalid(invalid) {
    fail Unusable { name, problem: invalid.message }
  }

  Photograph { name, file, header }
}

// Also checks that the file has all the rows that its header promises.
fn read_header(file: io.File) -> netpbm.Header {
  file_size = file.size()
  var wanted = 256
  loop {
    start = file.read_exact(0, min(wanted, file_size)) else fail netpbm.Invalid.truncated
    header = netpbm.parse_header(start) catch invalid {
      // Comments can make a header any length.
      if invalid is not :truncated or wanted >= file_size { fail invalid }
      wanted *= 2
      continue
    }

    if file_size - header.size < header.dimensions.height * header.row_size() {
      fail netpbm.Invalid.truncated
    }

    return header
  }
}

// Returns red, green and blue for each pixel of the band.
pub fn Photograph.read_band(self, band: Int) -> List<u8> {
  row_size = @header.row_size()
  size = packed.rows_in(band, @header.dimensions) * row_size
  rows = @file.read_exact(@header.size + band * lanes * row_size, size)
    else fail Unusable { name: @name, problem: netpbm.Invalid.truncated.message }
  @header.to_rgb(rows) catch invalid { fail Unusable { name: @name, problem: invalid.message } }
}
