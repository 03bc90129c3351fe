// How a writer's bytes add up to a file.
part of formats

pub proof fn Writer.makes_little(self, bytes: [u8], format: Format, lines: [Line], size: Int) {
  require @has_made(bytes, format, lines), size >= 0, every line in lines { line.size == size }
  claim bytes.size <= 2 * lines.size * (1 + size)

  png.data_has_its_size(lines, size)
  rgb_has_its_size(lines, size)
}

pub proof fn Writer.finishes_the_file(
  self,
  bytes: [u8],
  format: Format,
  dimensions: Dimensions,
  lines: [Line],
) {
  require @has_made(bytes, format, lines)
  claim format.start(dimensions) + bytes + @finish() == format.file_of(dimensions, lines)
}

pub proof fn the_size_is_exact(format: Format, dimensions: Dimensions, lines: [Line]) {
  require lines.size == dimensions.height, every line in lines { line.size == 3 * dimensions.width }
  claim format.file_of(dimensions, lines).size == format.file_size(dimensions)

  png.the_size_is_exact(dimensions, lines)
  rgb_has_its_size(lines, 3 * dimensions.width)
}

proof fn rgb_has_its_size(lines: [Line], size: Int) {
  require every line in lines { line.size == size }
  claim lines.flat_map(line => line).size == lines.size * size
}
