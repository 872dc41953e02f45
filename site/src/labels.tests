import shading { vec2 }
import ./swing { Bearing }
import ./viewpoint { Viewpoint }

// The marks of a speck that's seen at these bearings, and then rests at 60°.
fn marks_after_rest(before: [Bearing]) -> List<Text> {
  var past = History(:moving)
  for bearing in before + List.filled(37, Bearing(60)) { past.note(:monthly(bearing)) }
  expect past.class() == :tadpole
  turns(past, Viewpoint().lens(:medium, vec2(600, 600))).map(mark => mark.text)
}

test marks_after_rest {
  []              => []
  [70, 80]        => []
  [180, 170, 190] => []
  [60, 40, 90]    => ["40°", "90°"]
}
