// What a crop, a relief or a PNG has to show, and the rules that follow. None of this is built.
part of pictures

// A pixel's red, green or blue in the whole picture. No crop comes into it.
pub spec fn Subject.level_at(self, header: Header, tiles: [u8], x: Int, y: Int, color: Int) -> Int {
  require has_pixel(header, tiles, x, y), has_all_bands(header, tiles), 0 <= color < 3

  match self {
    :view(view) => view.level_of(pixel_at(header, tiles, x, y), color)
    :relief(style, lights) => style.level_in(grid_of(header, tiles, lights), x, y)
  }
}

pub spec fn Source.is_crop_of(
  self,
  picture: [u8],
  file: [u8],
  subject: Subject,
  crop: Crop,
) -> Bool {
  start = netpbm.rgb_header(crop.dimensions).bytes
  file.size == @header.file_size()
    and crop.is_inside(@header.dimensions)
    and start.is_prefix_of(picture)
    and picture.size == netpbm.rgb_file_size(crop.dimensions)
    and every y in 0..crop.dimensions.height {
      every x in 0..crop.dimensions.width {
        every color in 0..3 {
          written_level(picture, crop.dimensions, x, y, color)
            == subject.level_at(@header, tiles_in(file), crop.left + x, crop.top + y, color)
        }
      }
    }
}

// A reader only accepts a PNG that's valid, with every checksum right.
pub spec fn Source.is_png_of(
  self,
  picture: [u8],
  file: [u8],
  subject: Subject,
  crop: Crop,
) -> Bool {
  file.size == @header.file_size()
    and crop.is_inside(@header.dimensions)
    and png_format.read(picture) is some(image)
    and image.width == crop.dimensions.width
    and image.height == crop.dimensions.height
    and every y in 0..image.height {
      every x in 0..image.width {
        every color in 0..3 {
          image.level(x, y, color)
            == subject.level_at(@header, tiles_in(file), crop.left + x, crop.top + y, color)
        }
      }
    }
}

// The PPM may have been drawn either way.
pub proof fn a_png_has_the_pixels_of_the_ppm(
  source: Source,
  file: [u8],
  subject: Subject,
  crop: Crop,
  picture: [u8],
  ppm: [u8],
) {
  spec dimensions = crop.dimensions

  require source.is_png_of(picture, file, subject, crop)
  require source.is_crop_of(ppm, file, subject, crop)
    or (crop == crops.whole(source.header.dimensions)
      and subject is :view(view)
      and source.is_picture_of(ppm, file, view))

  claim netpbm.rgb_header(dimensions).bytes.is_prefix_of(ppm)
  claim png_format.read(picture) is some(image)
    and image.width == dimensions.width
    and image.height == dimensions.height

  claim every y in 0..dimensions.height {
    every x in 0..dimensions.width {
      every color in 0..3 {
        png_format.read(picture) is some(image)
          and image.level(x, y, color) == written_level(ppm, dimensions, x, y, color)
      }
    }
  } by {
    if subject is :view(view) and source.is_picture_of(ppm, file, view) {
      picture_has_its_pixels(source, ppm, file, view, x, y, color)
    }
  }
}

// The whole picture may have been drawn either way.
pub proof fn a_crop_is_part_of_the_whole(
  source: Source,
  file: [u8],
  subject: Subject,
  crop: Crop,
  part: [u8],
  whole: [u8],
) {
  spec dimensions = source.header.dimensions

  require source.is_crop_of(part, file, subject, crop)
  require source.is_crop_of(whole, file, subject, crops.whole(dimensions))
    or (subject is :view(view) and source.is_picture_of(whole, file, view))

  claim every y in 0..crop.dimensions.height {
    every x in 0..crop.dimensions.width {
      every color in 0..3 {
        written_level(part, crop.dimensions, x, y, color)
          == written_level(whole, dimensions, crop.left + x, crop.top + y, color)
      }
    }
  } by {
    if subject is :view(view) and source.is_picture_of(whole, file, view) {
      picture_has_its_pixels(source, whole, file, view, crop.left + x, crop.top + y, color)
    }
  }
}

pub proof fn only_unmeasured_pixels_are_black(
  header: Header,
  tiles: [u8],
  style: Style,
  lights: Lights,
  x: Int,
  y: Int,
) {
  require has_pixel(header, tiles, x, y), has_all_bands(header, tiles)
  claim every color in 0..3 {
    (Subject.relief(style, lights).level_at(header, tiles, x, y, color) > 0)
      == tilts.has_tilt(pixel_at(header, tiles, x, y), lights)
  }
}

// If two files differ only in pixels that have no tilt, they have the same relief.
pub proof fn unmeasured_pixels_change_nothing(
  header: Header,
  tiles: [u8],
  other: [u8],
  style: Style,
  lights: Lights,
) {
  spec (width, height) = (header.dimensions.width, header.dimensions.height)
  spec subject = Subject.relief(style, lights)

  require has_all_bands(header, tiles), has_all_bands(header, other)
  require every y in 0..height {
    every x in 0..width {
      (a, b) = (pixel_at(header, tiles, x, y), pixel_at(header, other, x, y))
      a == b or not (tilts.has_tilt(a, lights) or tilts.has_tilt(b, lights))
    }
  }

  claim every y in 0..height {
    every x in 0..width {
      every color in 0..3 {
        subject.level_at(header, tiles, x, y, color) == subject.level_at(header, other, x, y, color)
      }
    }
  }

  prove every y in 0..height {
    grid_of(header, tiles, lights)[y] == grid_of(header, other, lights)[y]
  }
}

spec fn tiles_in(file: [u8]) -> [u8] {
  require file.size >= packed.header_size + 4

  file[packed.header_size..file.size - 4]
}

// What a PPM file has for a pixel.
spec fn written_level(picture: [u8], dimensions: Dimensions, x: Int, y: Int, color: Int) -> Int {
  picture.get(netpbm.rgb_header(dimensions).size + 3 * (y * dimensions.width + x) + color) else -1
}

// `tiles` are a file's first bands, or all of them. This is how many of the picture's rows they
// have.
spec fn row_count(header: Header, tiles: [u8]) -> Int {
  min(tiles.size / header.band_size() * lanes, header.dimensions.height)
}

spec fn has_all_bands(header: Header, tiles: [u8]) -> Bool {
  row_count(header, tiles) == header.dimensions.height
}

spec fn has_pixel(header: Header, tiles: [u8], x: Int, y: Int) -> Bool {
  0 <= x < header.dimensions.width and 0 <= y < row_count(header, tiles)
}

spec fn pixel_at(header: Header, tiles: [u8], x: Int, y: Int) -> Pixel {
  opaque

  require has_pixel(header, tiles, x, y)

  header.band(y / lanes, chunk_of(tiles, y / lanes, header.band_size())).pixel(x, y % lanes)
}

spec fn grid_of(header: Header, tiles: [u8], lights: Lights) -> List<Row> {
  opaque

  claim result.size == row_count(header, tiles)
  claim every y in 0..result.size {
    result[y].size == header.dimensions.width and every x in 0..header.dimensions.width {
      result[y][x] == tilts.tilt_of(pixel_at(header, tiles, x, y), lights)
    }
  }

  range_list(0, row_count(header, tiles)).map(y => {
    range_list(0, header.dimensions.width)
      .map(x => tilts.tilt_of(pixel_at(header, tiles, x, y), lights))
  })
}
