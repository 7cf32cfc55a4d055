// How the pond fits its box on the screen. The picture is in the flowers' own units, with its
// origin in the middle, and is foreshortened because it's seen from the bank.
import ./plane { Point, point }

pub const tilt = 0.5

// The picture has this area whatever its shape, so there's room for as many flowers on a phone.
const area = 2_300_000.0

// The size of the box, and how far down it the tools and their hint reach, in pixels.
pub data Frame { width: F64, height: F64, tools_height: F64 = 0.0 }

pub fn Frame.pixels_per_unit(self) -> F64 { (@width * @height / area).sqrt() }

// The picture's bottom right corner.
pub fn Frame.corner(self) -> Point { point(@width, @height) / (2.0 * @pixels_per_unit()) }

pub fn Frame.reach(self) -> Point { @on_pond(point(@width, @height)) }

// How far the tools reach over the pond, from its far bank.
pub fn Frame.covered(self) -> F64 { @tools_height / @pixels_per_unit() / tilt.cos() }

// The spot on the pond that's under a pixel.
pub fn Frame.on_pond(self, pixel: Point) -> Point {
  at = pixel / @pixels_per_unit() - @corner()
  point(at.x, at.y / tilt.cos())
}

pub fn in_picture(on_pond: Point, height: F64 = 0.0) -> Point {
  point(on_pond.x, on_pond.y * tilt.cos() - height * tilt.sin())
}

test "the spot that's under a pixel is drawn at that pixel" {
  frame = Frame { width: 1150.0, height: 500.0 }
  expect frame.pixels_per_unit() == 0.5
  drawn = in_picture(frame.on_pond(point(675.0, 50.0)))
  expect (drawn - point(200.0, -400.0)).length() < 0.001
}
