// All that's kept on the GPU, and the drawing of a frame from back to front.
import browser
import graphics { Frame, RenderPass, Sampler }
import shading { Rgb, Vec2, direction, exp, smoothstep, transparent, vec2 }
import ./atlas { Atlas }
import ./blur
import ./bodies
import ./dots { Instant }
import ./dust
import ./lens { Lens }
import ./paths { Paths }
import ./playhead { Playhead }
import ./settings { Settings }
import ./sky { Sky }
import ./stars
import ./strands { Projector }
import ./world { World }

// This is the page's background in style.css, so the canvas has no visible edge.
const night = shading.srgb(0x070914)

// Where the sun is among the stars.
const sun_angle = 2.4

const pieces_in_a_tail = 8
const pieces_in_a_wake = 240
const pieces_in_a_path = 1200

pub type Scene { recording: Paths, first_recorded: Size, gentle: Atlas, flicked: Atlas }

pub fn Scene.new(watched: Sky) -> Scene {
  var fresh = Scene {
    recording: Paths(watched.moon),
    first_recorded: watched.ticks,
    gentle: Atlas(:gentle),
    flicked: Atlas(:flicked),
  }

  fresh.record(watched)
  fresh
}

// Call this after each tick, and after dust is released between ticks.
pub fn Scene.record(edit self, watched: Sky) {
  @recording.record(watched)
  @gentle.settle(watched)
  @flicked.settle(watched)
}

pub fn Scene.draw(
  self,
  canvas: HTMLCanvasElement,
  shown: World,
  seen: Lens,
  chosen: Settings,
  cue: Playhead,
) {
  var frame = Frame.new(canvas)
  paint = match (chosen.subject, chosen.sheet) {
    (:atlas, :gentle) => @gentle.picture(edit frame, shown.sky.census, seen)
    (:atlas, :flicked) => @flicked.picture(edit frame, shown.sky.census, seen)
    (:dust, _) => @gentle.glow(edit frame, shown.sky.census, seen)
  }

  smear = min((1 - seen.winding) * F32(chosen.pace.months_a_second) * 0.6, 1)
  light = frame.render_to_texture(
    frame.width,
    frame.height,
    transparent,
    sampler: Sampler { repeats: false },
    (edit pass) => {
      pass.camera = seen.camera()
      @draw_dust(edit pass, shown, seen, chosen)
      @draw_replay(edit pass, shown, seen, cue)
    },
  )
  bloom = blur.of(edit frame, light, vec2(seen.size.y / seen.size.x, 1) * 0.022, 0.3)

  frame.render_to_screen(night, (edit pass) => {
    pass.camera = seen.camera()
    pass.fill(pixel => {
      layers = paint.sample(pixel.uv) + light.sample(pixel.uv) + bloom.sample(pixel.uv)
      point = pixel.position_2d()
      develop(layers.rgb() + stars.color_at(point, seen, smear), point, seen.size)
    })

    // The sun is smeared as the stars are, which keeps a fast month from flickering.
    sun = direction(-seen.star_angle - sun_angle) * (1 - smear)
    bodies.draw(edit pass, seen, shown.sky.moon, sun)
  })
}

pub fn Scene.instant(self, shown: World) -> Instant {
  Instant {
    tick: shown.sky.ticks,
    lag: F32(1.0 - shown.part_tick),
    first_recorded: @first_recorded,
  }
}

fn Scene.draw_dust(self, edit pass: RenderPass, shown: World, seen: Lens, chosen: Settings) {
  now = @instant(shown)
  projector = Projector { recording: @recording, seen, lag: now.lag }
  projector.draw(edit pass, shown.traced.strands(shown.sky, now, seen), pieces_in_a_path)
  projector.draw(edit pass, dust.wakes(shown.sky, now, seen, chosen), pieces_in_a_wake)
  projector.draw(edit pass, dust.tails(shown.sky, now, seen, chosen), pieces_in_a_tail)
}

fn Scene.draw_replay(self, edit pass: RenderPass, shown: World, seen: Lens, cue: Playhead) {
  flight = shown.replay else return
  if flight.now.ticks < cue.tick() { return }

  // A replay that follows a flying speck is drawn just where that is.
  lag = match shown.sky.speck(flight.number) {
    some(speck) if cue.state == :at_end and speck.is_flying(shown.sky.ticks) =>
      dots.dot_of(speck, shown.sky.moon, @instant(shown)).ticks_ago
    else => F32(cue.lag())
  }

  shown.trail.draw(edit pass, flight.now, lag, seen)
}

// Light that piles up fades gently toward white, and all of it fades out at the canvas's edges.
fn develop(light: Rgb, point: Vec2, size: Vec2) -> Rgb {
  to_edge = point.min(size - point)
  vignette =
    smoothstep(0, max((size.x - size.y) * 0.6, 16), to_edge.x) * smoothstep(0, 16, to_edge.y)
  night + light.map(x => 1 - exp(-x)) * vignette
}
