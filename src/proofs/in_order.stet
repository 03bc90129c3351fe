// How the lines that are drawn from each band add up to a crop.
part of pictures

spec fn joined(lines: [Line]) -> [u8] { lines.flat_map(line => line) }

spec fn is_line_of_band(line: [u8], band: Band, y: Int, view: View, crop: Crop) -> Bool {
  crop.right() <= band.width
    and line.size == 3 * crop.dimensions.width
    and every i in 0..line.size {
      line[i] == view.level_of(band.pixel(crop.left + i / 3, y), i % 3)
    }
}

spec fn is_part_of_band(lines: [Line], band: Band, top: Int, view: View, crop: Crop) -> Bool {
  (first, end) = (max(crop.top - top, 0), min(crop.bottom() - top, band.height))
  lines.size == max(end - first, 0)
    and every i in 0..lines.size { is_line_of_band(lines[i], band, first + i, view, crop) }
}

spec fn is_line_of_view(
  line: [u8],
  header: Header,
  tiles: [u8],
  y: Int,
  view: View,
  crop: Crop,
) -> Bool {
  opaque

  crop.right() <= header.dimensions.width
    and 0 <= y < row_count(header, tiles)
    and line.size == 3 * crop.dimensions.width
    and every i in 0..line.size {
      line[i] == view.level_of(pixel_at(header, tiles, crop.left + i / 3, y), i % 3)
    }
}

spec fn shows_view(lines: [Line], header: Header, tiles: [u8], view: View, crop: Crop) -> Bool {
  lines.size == (row_count(header, tiles) - crop.top).clamp(0, crop.dimensions.height)
    and every i in 0..lines.size {
      is_line_of_view(lines[i], header, tiles, crop.top + i, view, crop)
    }
}

// `tiles` are the first `count` bands, and `lines` are all that can be drawn from them.
spec fn Painter.has_drawn(
  self,
  lines: [Line],
  subject: Subject,
  crop: Crop,
  header: Header,
  tiles: [u8],
  count: Int,
) -> Bool {
  crop.is_inside(header.dimensions) and tiles.size == count * header.band_size() and match subject {
    :view(view) =>
      self is :view(own) and identical(own, view) and shows_view(lines, header, tiles, view, crop)
    :relief(style, lights) => self is :relief(drawing)
      and drawing.is_of(header.dimensions, style, lights, crop)
      and drawing.given == grid_of(header, tiles, lights)
      and drawing.drawn == lines
  }
}

spec fn is_next_band(header: Header, body: [u8], tiles: [u8], number: Int) -> Bool {
  0 <= number < packed.tiles_along(header.dimensions.height)
    and body.size == number * header.band_size()
    and tiles.size == header.band_size()
}

proof fn band_is_added(header: Header, body: [u8], tiles: [u8], number: Int) {
  require is_next_band(header, body, tiles, number)
  claim row_count(header, body) == number * lanes
  claim row_count(header, body + tiles) == number * lanes + header.band(number, tiles).height
  claim every y in 0..row_count(header, body + tiles) {
    every x in 0..header.dimensions.width {
      pixel_at(header, body + tiles, x, y)
        == if y < number * lanes {
          pixel_at(header, body, x, y)
        } else {
          header.band(number, tiles).pixel(x, y - number * lanes)
        }
    }
  } by {
    chunks_join(body, tiles, number, header.band_size(), y / lanes)
  }
}

proof fn view_grows(
  view: View,
  drawn: [Line],
  lines: [Line],
  crop: Crop,
  header: Header,
  body: [u8],
  tiles: [u8],
  number: Int,
) {
  require is_next_band(header, body, tiles, number), crop.is_inside(header.dimensions)
  require shows_view(drawn, header, body, view, crop)
  require is_part_of_band(lines, header.band(number, tiles), number * lanes, view, crop)
  claim shows_view(drawn + lines, header, body + tiles, view, crop)

  band_is_added(header, body, tiles, number)

  prove every i in 0..lines.size {
    is_line_of_view(lines[i], header, body + tiles, crop.top + drawn.size + i, view, crop)
  }
}

proof fn grid_grows(header: Header, body: [u8], tiles: [u8], number: Int, lights: Lights) {
  require is_next_band(header, body, tiles, number)
  claim grid_of(header, body + tiles, lights)
    == grid_of(header, body, lights) + tilts.rows_of(header.band(number, tiles), lights)

  band_is_added(header, body, tiles, number)
}

proof fn lines_have_one_size(
  painter: Painter,
  lines: [Line],
  subject: Subject,
  crop: Crop,
  header: Header,
  tiles: [u8],
  count: Int,
) {
  require painter.has_drawn(lines, subject, crop, header, tiles, count)
  claim lines.size <= crop.dimensions.height
  claim every line in lines { line.size == 3 * crop.dimensions.width }
}

proof fn lines_join(lines: [Line], size: Int, y: Int) {
  require size > 0, y >= 0, every line in lines { line.size == size }
  decreases lines.size
  claim joined(lines).size == lines.size * size
  claim if y < lines.size { chunk_of(joined(lines), y, size) == lines[y] }

  last = lines.last() else return
  earlier = lines[..lines.size - 1]
  lines_join(earlier, size, y)
  prove joined(lines) == joined(earlier) + last
  chunks_join(joined(earlier), last, earlier.size, size, y)
}

spec fn are_all_lines(
  lines: [Line],
  subject: Subject,
  crop: Crop,
  header: Header,
  tiles: [u8],
) -> Bool {
  crop.is_inside(header.dimensions)
    and has_all_bands(header, tiles)
    and lines.size == crop.dimensions.height
    and every y in 0..lines.size {
      lines[y].size == 3 * crop.dimensions.width and every i in 0..lines[y].size {
        lines[y][i] == subject.level_at(header, tiles, crop.left + i / 3, crop.top + y, i % 3)
      }
    }
}

proof fn all_is_drawn(
  painter: Painter,
  lines: [Line],
  subject: Subject,
  crop: Crop,
  header: Header,
  tiles: [u8],
) {
  require painter.has_drawn(
    lines,
    subject,
    crop,
    header,
    tiles,
    packed.tiles_along(header.dimensions.height),
  )
  claim are_all_lines(lines, subject, crop, header, tiles)
}

proof fn lines_make_the_crop(
  source: Source,
  picture: [u8],
  lines: [Line],
  file: [u8],
  subject: Subject,
  crop: Crop,
) {
  require file.size == source.header.file_size()
  require are_all_lines(lines, subject, crop, source.header, tiles_in(file))
  require picture == netpbm.rgb_header(crop.dimensions).bytes + joined(lines)
  claim source.is_crop_of(picture, file, subject, crop)

  size = 3 * crop.dimensions.width
  lines_join(lines, size, 0)
  prove every y in 0..crop.dimensions.height {
    every x in 0..crop.dimensions.width {
      every color in 0..3 {
        written_level(picture, crop.dimensions, x, y, color) == lines[y][3 * x + color]
      }
    }
  } by {
    lines_join(lines, size, y)
  }
}

proof fn lines_make_the_png(
  source: Source,
  lines: [Line],
  file: [u8],
  subject: Subject,
  crop: Crop,
) {
  require file.size == source.header.file_size()
  require are_all_lines(lines, subject, crop, source.header, tiles_in(file))
  claim source.is_png_of(png.file_of(crop.dimensions, lines), file, subject, crop)

  png.a_png_reads_back(crop.dimensions, lines)
}

proof fn picture_has_its_pixels(
  source: Source,
  picture: [u8],
  file: [u8],
  view: View,
  x: Int,
  y: Int,
  color: Int,
) {
  spec header = source.header

  require source.is_picture_of(picture, file, view), 0 <= color < 3
  require 0 <= x < header.dimensions.width, 0 <= y < header.dimensions.height

  claim has_all_bands(header, tiles_in(file))
  claim written_level(picture, header.dimensions, x, y, color)
    == view.level_of(pixel_at(header, tiles_in(file), x, y), color)

  (width, number) = (header.dimensions.width, y / lanes)
  rgb = picture[netpbm.rgb_header(header.dimensions).size..]
  (rows, tiles) =
    (chunk_of(rgb, number, lanes * 3 * width), chunk_of(tiles_in(file), number, header.band_size()))
  prove has_all_bands(header, tiles_in(file))
  prove shows_band(rows, tiles, header, view, number)
  at = 3 * (y % lanes * width + x) + color
  prove rows.get(at) is some(level)
    and level == view.level_of(header.band(number, tiles).pixel(x, y % lanes), color)
  prove number * (lanes * 3 * width) + at == 3 * (y * width + x) + color
  prove rows[at] == rgb[number * (lanes * 3 * width) + at]
}
