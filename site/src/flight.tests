import vectors { vec2 }

fn is_gentle_start_still(at: Point) -> Bool {
  outset_of(Moon.medium.circular_orbit(at), :medium) == :standstill
}

test is_gentle_start_still {
  vec2(0.0, -0.995)   => true
  vec2(0.0, -1.005)   => true
  vec2(0.0, -0.99499) => false
  vec2(0.0, -1.00501) => false
  vec2(-0.001, -1.0)  => false
  vec2(0.001, 1.0)    => true
  vec2(0.0, 1.0)      => false
}

test crossing_of {
  vec2(0.95, -0.01), vec2(0.95, 0.01), :light => :between
  vec2(1.05, 0.01), vec2(1.05, -0.01), :light => :beyond
  vec2(0.5, -0.01), vec2(0.5, 0.01), :light   => :wide
  vec2(-1.0, -0.01), vec2(-1.0, 0.01), :light => none
  vec2(0.95, 0.01), vec2(0.95, 0.02), :light  => none
}

test bearing_of {
  vec2(1.0, 0.001)   => 0
  vec2(-0.001, 1.0)  => 90
  vec2(-1.0, -0.001) => 180
  vec2(1.0, -0.001)  => 359
}
