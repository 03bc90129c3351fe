// The commands that draw a picture from a packed file: `show`, `map` and `relief`.
import cli
import ../crops { Crop }
import ../destination { Destination }
import ../formats
import ../light
import ../netpbm { Dimensions }
import ../output
import ../packed
import ../pictures { Subject }
import ../relief
import ../render { View }
import ../shading
import ./refusal { Refused }

fn crop_of(picture: Dimensions, typed: crops.Typed?) -> Crop {
  given = typed else return crops.whole(picture)
  if given.crop is some(crop) and crop.is_inside(picture) { return crop }
  fail Refused { message: "--crop reaches outside the picture, which is {picture}" }
}

// What a command draws.
pub type Picture = lit(light.Direction) | flaws | relief(relief.Style)

spec fn Picture.is_view(self, view: View, header: packed.Header) -> Bool {
  match self {
    :lit(toward) => view is :lit(shone) and header.basis.weights(toward) == shone.weights
    :flaws => view is :flaws
    :relief(_) => false
  }
}

spec fn Picture.is_subject(self, subject: Subject, header: packed.Header) -> Bool {
  match subject {
    :view(view) => @is_view(view, header)
    :relief(style, lights) => self == :relief(style) and style.has_lights(lights, header)
  }
}

spec fn was_drawn(picture: [u8]) -> Bool {
  (any pictures.Source.draw(_, _, drawn, _) returned _ { picture == drawn.contents })
    or any pictures.Source.draw_in_order(_, _, _, _, drawn) returned _ { picture == drawn.contents }
}

pub fn save_picture(file: cli.File, out: Path, wanted: Picture, typed_crop: crops.Typed?) {
  claim if succeeds { output.is_saved() }

  // Only a picture is replaced, and so never a packed file.
  claim before output.save(given, _, _) {
    given.path == out and given.kind is :picture and given.inputs.has(file.path())
  }

  // What's drawn is what was asked for. The light comes from the header, as it did when the errors
  // were measured.
  claim before pictures.Source.draw(source, view, _, _) {
    typed_crop is none and wanted.is_view(view, source.header)
  }

  claim before pictures.Source.draw_in_order(source, subject, crop, format, _) {
    wanted.is_subject(subject, source.header) and match typed_crop {
      some(typed) => typed.crop == crop
      none =>
        (wanted is :relief(_) or format is :png) and crop == crops.whole(source.header.dimensions)
    }
  }

  // Only the name as it was typed decides the format.
  claim before pictures.Source.draw(_, _, _, _) { formats.for_name(out.display()) is :ppm }
  claim before pictures.Source.draw_in_order(_, _, _, format, _) {
    format == formats.for_name(out.display())
  }

  // The draft is given its size first, so a wrong one would leave zeros after a PNG's end.
  claim before pictures.Source.draw_in_order(_, _, crop, _, _) { last crop_of returned crop }
  claim before output.save(_, size, _) {
    last crop_of returned crop
      and size == formats.for_name(out.display()).file_size(crop.dimensions)
  }

  // Nothing is published or printed but a finished picture, once its checksum has passed.
  claim before output.publish(saved, given) { given.path == out and was_drawn(saved.contents) }
  claim before output.save_whole(given, saved) { given.path == out and was_drawn(saved) }

  claim never uses Stdout except [output.save_whole]

  target = Destination { path: out, kind: :picture, inputs: [file.path()] }
  target.check()
  {
    source = pictures.open(file.path())
    crop = crop_of(source.header.dimensions, typed_crop)
    format = formats.for_name(out.display())
    subject: Subject = match wanted {
      :lit(toward) => :view(:lit(shading.Light.new(source.header.weights(toward))))
      :flaws => :view(:flaws)
      :relief(style) => :relief(style, style.lights(source.header))
    }

    output.save(target, format.file_size(crop.dimensions), (edit sink) => {
      if subject is :view(view) and typed_crop is none and format is :ppm {
        _ = source.draw(view, edit sink)
      } else {
        _ = source.draw_in_order(subject, crop, format, edit sink)
      }
    })
  } catch packed.Unreadable(reason) {
    fail Refused { message: "{file.text()}: {reason}" }
  }
}
