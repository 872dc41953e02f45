// How each class is colored, named and explained.
import shading { Rgb, srgb }
import ./history { Class }

// Each color is written as CSS would have it.
pub table hex_of(class: Class) -> u32 {
  :tadpole   => 0xffbe55
  :horseshoe => 0x3fdcd8
  :borrowed  => 0xff64ae
  :passing   => 0x6f80f0
  :lost      => 0x7d589e
  :undecided => 0xc9cfe6
}

const colors: List<Rgb> = Class.all.map(class => srgb(hex_of(class)))

pub fn color_of(class: Class) -> Rgb { colors[Int(class)] }
