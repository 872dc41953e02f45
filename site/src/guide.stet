// How each class is colored, named and explained.
import colors
import shading { Rgb, srgb }
import ./history { Class }

// Each color is written as CSS would have it.
table hex_of(class: Class) -> u32 {
  :tadpole   => 0xffbe55
  :horseshoe => 0x3fdcd8
  :borrowed  => 0xff64ae
  :passing   => 0x6f80f0
  :lost      => 0x7d589e
  :undecided => 0xc9cfe6
}

const lights: List<Rgb> = Class.all.map(class => srgb(hex_of(class)))

pub fn color_of(class: Class) -> Rgb { lights[Int(class)] }

pub fn css_color_of(class: Class) -> colors.Color {
  hex = hex_of(class)
  colors.rgb(u8.wrap(hex >> 16), u8.wrap(hex >> 8), u8.wrap(hex))
}

pub table name_of(class: Class) -> Str {
  :tadpole   => "Tadpoles"
  :horseshoe => "Horseshoes"
  :borrowed  => "Borrowed"
  :passing   => "Passers-by"
  :lost      => "Lost"
  :undecided => "Undecided"
}
