// A part of a picture.
import ./netpbm { Dimensions, Side }

pub type Offset = Int where 0 <= it < netpbm.max_side

pub data Crop { left: Offset, top: Offset, dimensions: Dimensions }

// The red, green and blue of each pixel that a crop has of one row.
pub type Line = List<u8>

// These two are just past the crop.
pub fn Crop.right(self) -> Size { @left + @dimensions.width }
pub fn Crop.bottom(self) -> Size { @top + @dimensions.height }

pub fn whole(picture: Dimensions) -> Crop { Crop { left: 0, top: 0, dimensions: picture } }

pub fn Crop.is_inside(self, picture: Dimensions) -> Bool {
  @right() <= picture.width and @bottom() <= picture.height
}

// A crop as it's typed on the command line: X,Y,W,H. It's none if it's too large for any picture.
pub type Typed { spelling: Text, pub readonly crop: Crop? }

pub Typed is Shown {
  fn text(self) -> Text { @spelling }
}

pub Typed is FromText {
  misfit = "must be X,Y,W,H in whole numbers, with W and H at least 1"

  fn read(text: Str) -> Typed? {
    numbers = text.split(',').map(part => part.trim())
    if not numbers.all(is_whole_number) { return none }
    [left, top, width, height] = numbers else return none
    if width.to_int() == 0 or height.to_int() == 0 { return none }
    Typed { spelling: text, crop: from_digits(left, top, width, height) }
  }
}

fn is_whole_number(text: Str) -> Bool {
  not text.is_empty() and text.bytes.all(byte => byte.is_digit())
}

fn from_digits(left: Str, top: Str, width: Str, height: Str) -> Crop? {
  Crop {
    left: try Offset.of(try left.to_int()),
    top: try Offset.of(try top.to_int()),
    dimensions: Dimensions {
      width: try Side.of(try width.to_int()),
      height: try Side.of(try height.to_int()),
    },
  }
}
