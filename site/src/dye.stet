// The colors of water.
import shading { Rgb, exp, ln, srgb }

// How much red, green and blue light some water soaks up. Averaging these mixes colors as real dyes
// do, so that blue and yellow make green.
pub type Tint = Rgb

pub table Dye | label: Str | hex: u32 {
  blue        | "Blue"     | 0x1aa7ec
  green       | "Green"    | 0x2fd08a
  yellow      | "Yellow"   | 0xffd21f
  orange      | "Orange"   | 0xff7a29
  pink        | "Pink"     | 0xff3d8b
  violet      | "Violet"   | 0x9161ff
}

pub fn Dye.tint(self) -> Tint { srgb(@hex).map(light => -ln(light)) }

// The color that's seen through this water. What all three channels soak up is given back, or every
// mixture would end as mud.
pub fn color_of(tint: Tint) -> Rgb {
  murk = min(tint.r, min(tint.g, tint.b))
  tint.map(soaked => exp(murk * 0.9 - soaked * 1.05 - 0.04))
}

test "blue and yellow make green" {
  mixed = color_of(Dye.blue.tint().mix(Dye.yellow.tint(), 0.5))
  expect mixed.g > 0.8 and mixed.r < 0.3 and mixed.b < 0.3
}
