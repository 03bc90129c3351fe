// The commands that draw a picture from a packed file: `show`, `map` and `relief`.
import cli
import ../command_line { MapOptions, ReliefOptions, ShowOptions }
import ../crops { Crop }
import ../destination { Destination }
import ../formats { Format }
import ../netpbm { Dimensions }
import ../output { Sink }
import ../packed { Header, Unreadable }
import ../pictures { Source, Subject }
import ../relief { Style }
import ../shading { Light }
import ./refusal { Refused }

pub fn draw_lit(file: cli.File, options: ShowOptions) {
  // The light comes from the header, as it did when the errors were measured.
  claim before draw(source, subject, _, _, _, _) {
    subject is :view(:lit(shone))
      and source.header.basis.weights(options.light.direction) == shone.weights
  }

  save_picture(file, options.out.path(), options.crop, header => {
    :view(:lit(Light.new(header.weights(options.light.direction))))
  })
}

pub fn draw_map(file: cli.File, options: MapOptions) {
  claim before draw(_, subject, _, _, _, _) { subject is :view(:map) }

  save_picture(file, options.out.path(), options.crop, _ => :view(:map))
}

pub fn draw_relief(file: cli.File, options: ReliefOptions) {
  claim before draw(source, subject, _, _, _, _) {
    subject is :relief(drawn, lights)
      and drawn
        == Style { light: options.light?.direction, boost: options.boost, reach: options.flatten }
      and drawn.has_lights(lights, source.header)
  }

  style = Style { light: options.light?.direction, boost: options.boost, reach: options.flatten }
  save_picture(
    file,
    options.out.path(),
    options.crop,
    header => :relief(style, style.lights(header)),
  )
}

// A light's weights depend on the capture, so the subject isn't known until the header has been
// read.
fn save_picture(
  file: cli.File,
  out: Path,
  typed_crop: crops.Typed?,
  subject_for: fn(Header) -> Subject fails Unreadable,
) {
  claim if succeeds { output.is_saved() }

  // Only a picture is replaced, and so never a packed file.
  claim before output.save(given, _, _) {
    given.path == out and given.kind is :picture and given.inputs.has(file.path())
  }

  // The part that's drawn is the one that was asked for.
  claim before draw(source, _, crop, is_cropped, _, _) {
    match typed_crop {
      some(typed) => is_cropped and typed.crop == crop
      none => not is_cropped and crop == crops.whole(source.header.dimensions)
    }
  }

  // Only the name as it was typed decides the format.
  claim before draw(_, _, _, _, format, _) { format == formats.for_name(out.display()) }

  // The draft is given its size first, so a wrong one would leave zeros after a PNG's end.
  claim before draw(_, _, crop, _, _, _) { last crop_of returned crop }
  claim before output.save(_, size, _) {
    last crop_of returned crop
      and size == formats.for_name(out.display()).file_size(crop.dimensions)
  }

  // Nothing is published or printed but a finished picture, once its checksum has passed.
  claim before output.publish(saved, given) { given.path == out and was_drawn(saved.contents) }
  claim before output.save_whole(given, saved) { given.path == out and was_drawn(saved) }

  claim never uses Stdout except [output.save_whole]
  claim never uses Source.draw_on_all_cores except [draw]
  claim never uses Source.draw_in_order except [draw]

  target = Destination { path: out, kind: :picture, inputs: [file.path()] }
  target.check()
  {
    source = pictures.open(file.path())
    crop = crop_of(source.header.dimensions, typed_crop)
    format = formats.for_name(out.display())
    subject = subject_for(source.header)
    output.save(target, format.file_size(crop.dimensions), (edit sink) => {
      draw(source, subject, crop, typed_crop is not none, format, edit sink)
    })
  } catch Unreadable(reason) {
    fail Refused { message: "{file.text()}: {reason}" }
  }
}

spec fn was_drawn(picture: [u8]) -> Bool {
  (any Source.draw_on_all_cores(_, _, drawn, _) returned _ { picture == drawn.contents })
    or any Source.draw_in_order(_, _, _, _, drawn) returned _ { picture == drawn.contents }
}

fn crop_of(picture: Dimensions, typed: crops.Typed?) -> Crop {
  given = typed else return crops.whole(picture)
  if given.crop is some(crop) and crop.is_inside(picture) { return crop }
  fail Refused { message: "--crop reaches outside the picture, which is {picture}" }
}

// There are two ways to draw, which give the same pixels. In a whole PPM of a view, each band has a
// known place and needs no other, so the cores can share them, which is several times as fast. The
// rest is drawn in order: a relief needs the rows above and below, a PNG's blocks and checksums run
// across the bands, and a crop takes only part of each.
fn draw(
  source: Source,
  subject: Subject,
  crop: Crop,
  is_cropped: Bool,
  format: Format,
  edit sink: Sink,
) {
  claim if succeeds { was_drawn(sink.contents) }
  claim before Source.draw_on_all_cores(from, view, _, _) {
    from.header == source.header
      and identical(subject, Subject.view(view))
      and not is_cropped
      and format is :ppm
  }

  claim before Source.draw_in_order(from, drawn, part, written, _) {
    from.header == source.header
      and identical(drawn, subject)
      and part == crop
      and written == format
      and (is_cropped or subject is :relief(_, _) or format is :png)
  }

  if subject is :view(view) and not is_cropped and format is :ppm {
    _ = source.draw_on_all_cores(view, edit sink)
  } else {
    _ = source.draw_in_order(subject, crop, format, edit sink)
  }
}
