// How each class is colored, named and explained.
import colors
import shading { Rgb, rgb, srgb }
import ./history { Class }

// Each color is written as CSS would have it.
table hex_of(class: Class) -> u32 {
  :tadpole   => 0xffbe55
  :horseshoe => 0x3fdcd8
  :borrowed  => 0xff64ae
  :passing   => 0x6f80f0
  :lost      => 0x7d589e
  :undecided => 0xc9cfe6
}

const lights: List<Rgb> = Class.all.map(class => srgb(hex_of(class)))

pub fn color_of(class: Class) -> Rgb { lights[Int(class)] }

// The atlas's colors are deeper, since a pale color turns muddy when it's dimmed.
pub table paint_of(class: Class) -> Rgb {
  :tadpole   => rgb(1.3, 0.44, 0.05)
  :horseshoe => rgb(0.015, 0.46, 0.54)
  :borrowed  => rgb(0.6, 0.035, 0.22)
  :passing   => rgb(0.022, 0.035, 0.2)
  :lost      => rgb(0.036, 0.009, 0.075)
  :undecided => rgb(0.3, 0.32, 0.4)
}

pub fn css_color_of(class: Class) -> colors.Color {
  hex = hex_of(class)
  colors.rgb(u8.wrap(hex >> 16), u8.wrap(hex >> 8), u8.wrap(hex))
}

pub table name_of(class: Class) -> Str {
  :tadpole   => "Tadpoles"
  :horseshoe => "Horseshoes"
  :borrowed  => "Borrowed"
  :passing   => "Passers-by"
  :lost      => "Lost"
  :undecided => "Undecided"
}

pub table name_of_one(class: Class) -> Str {
  :tadpole   => "Tadpole"
  :horseshoe => "Horseshoe"
  :borrowed  => "Borrowed"
  :passing   => "Passer-by"
  :lost      => "Lost"
  :undecided => "Undecided"
}

pub table meaning_of(class: Class) -> Str {
  :tadpole   => "These sway round a harbor that's 60° ahead of the moon or 60° behind it, or have rested in one for 36 months."
  :horseshoe => "These creep up on the moon, turn back, and go right round to its other side."
  :borrowed  => "The moon took these from the planet for at least one whole, close loop."
  :passing   => "These have gone past the moon without a close loop, and aren't settled in a shape or a long rest."
  :lost      => "These hit the moon or the planet, or escaped, and were never borrowed."
  :undecided => "These haven't passed the moon, and aren't settled in a shape or a long rest. That can take years."
}
