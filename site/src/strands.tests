// Helpers that read back where a strand is drawn, which takes the private parts of Projector. The
// tests that use them are in dots.tests and trail.tests.
import shading { vec2 }
import ./orbit { Moon, Point }
import ./viewpoint { Viewpoint }

// Close up and zoomed all the way in, in a window of 1280 by 720.
pub fn closest_view(moon: Moon) -> Lens {
  var eye = Viewpoint()
  for _ in 0..100 { eye.glide(:close, false, 0.1, 0.0) }
  eye.lens(moon, vec2(936, 720)).enlarged(8, vec2(0.5, 0.5))
}

// The places in the sky that are under a strand's dot, and under each joint of its ribbon from the
// head back. A joint that's left out is none.
pub data Drawing { dot: Point, joints: List<Point?> }

pub fn drawing_of<R: Recording>(
  projector: Projector<R>,
  strand: Strand<R.Extent>,
  pieces: Int,
) -> Drawing {
  seen = projector.seen
  joints = List.filled_by(pieces + 1, joint => {
    (clipped, _) = try projector.corner(Strand { ..strand, radius: 0 }, u32(2 * joint), F32(pieces))
    some(seen.place_under(vec2(1 + clipped.x, 1 - clipped.y) * seen.size / 2).to_f64())
  })

  Drawing { dot: seen.place_under(projector.point(strand.dot)).to_f64(), joints }
}

pub fn distance_to(at: Point, from: Point, to: Point) -> F64 {
  share = (at - from).dot(to - from) / max((to - from).length_squared(), 1e-30)
  (from.mix(to, share.clamp(0.0, 1.0)) - at).length()
}
