// The page. Once a frame, it moves the world on and draws it.
import browser
import gpu
import graphics
import router
import shading { Vec2, vec2 }
import ./card { Card }
import ./controls { TimeControls, ToolSwitch, ViewControls }
import ./dossier { Dossier }
import ./help { Help }
import ./labels { Label }
import ./legend { Legend }
import ./lens { Lens }
import ./new_sky { NewSky }
import ./pointer
import ./report { Report }
import ./scene { Scene }
import ./settings { Tool }
import ./sight { Sight }
import ./sky { Sky }
import ./world { World }

// A hidden tab gets no frames, and a slow one shouldn't fall ever further behind.
const longest_frame_seconds = 0.1

var screen: HTMLCanvasElement? = none
var has_gpu: Bool? = none
var gpus_lost = 0
var words: List<Label> = []
var latest = Report.of(Sky(:medium))

// What the card says of the picked speck, and of its replay.
var answer: (Dossier, Text)? = none

// A browser may take its GPU away, as after a long sleep, and then have none for a while.
task find_gpu {
  loop {
    @has_gpu = await gpu.start()
    if @has_gpu == true {
      await gpu.lost()
      @has_gpu = none
      @gpus_lost += 1
    }

    await sleep(2s)
  }
}

// The page opens on the tangle, and then untangles it, unless a person has chosen a view first.
task open_by_turning {
  if Window.matches_media("(prefers-reduced-motion: reduce)") {
    controls.set_pace(:slow)
  } else {
    await until @latest.month >= world.head_start_months + 3
  }

  if not controls.has_looked { controls.look(:turning) }
}

// Nothing is saved, so a slip on reload would throw a person's work away.
task ask_before_leaving {
  run while @latest.has_had_hand_dust

  await router.ask_before_leaving("Leave this sky? Its dust and its atlas aren't saved.")
}

task run_world {
  run while @screen is some(canvas)

  var current = World(:medium)
  loop {
    await until @has_gpu == true
    await play(canvas, edit current)
  }
}

// Returns at the first frame after the GPU is lost. A hidden tab may have a new one by then.
fn play(canvas: HTMLCanvasElement, edit current: World) {
  lost_before = @gpus_lost
  var picture = Scene(current.sky)
  var last_frame = await Window.next_frame()
  loop {
    now = await Window.next_frame()
    if @gpus_lost != lost_before { return }
    seconds = min((now - last_frame) / 1000.0, longest_frame_seconds)
    last_frame = now

    if new_sky.take_request() is some(moon) {
      current.start_over(moon)
      picture = Scene(current.sky)
    }

    answer_question(canvas, current, picture)
    current.run(controls.chosen, seconds, ticked => picture.record(ticked))
    current.look(controls.chosen, seconds)
    card.play(current.sky, seconds)
    current.retrace(controls.chosen.picked, card.cue)
    present(canvas, edit current, edit picture)
  }
}

// This comes before time passes, so that it goes by the picture that the person tapped.
fn answer_question(canvas: HTMLCanvasElement, current: World, picture: Scene) {
  question = controls.take_question() else return
  match question.speck_in(current.sky, picture.instant(current), lens_of(canvas, current)) {
    some(number) => card.open(number)
    none => controls.end_pick()
  }
}

// Dust is sprinkled through the same lens that it's drawn through, so it lands under the pointer.
fn present(canvas: HTMLCanvasElement, edit current: World, edit picture: Scene) {
  graphics.resize_to_display(canvas)
  seen = lens_of(canvas, current)
  for gesture in pointer.take_gestures() {
    current.sprinkle(gesture, seen)
    picture.record(current.sky)
  }

  picture.draw(canvas, current, seen, controls.chosen, card.cue)
  @words = match current.replay {
    some(flight) => labels.on_replay(flight, seen)
    none => labels.on_sky(current.sky, current.traced.specimen, seen)
  }

  @latest = Report.of(current.sky, current.traced.specimen)
  @answer = current.replay.map(flight => {
    (Dossier.of(current.sky, flight.number), dossier.moment_in_words(flight.now, card.cue))
  })
}

fn lens_of(canvas: HTMLCanvasElement, current: World) -> Lens {
  pointer.enlarge(current.viewpoint.lens(current.sky.moon, size_of(canvas)))
}

fn size_of(canvas: HTMLCanvasElement) -> Vec2 {
  vec2(F32(max(canvas.client_width, 1)), F32(max(canvas.client_height, 1)))
}

table invitation_to(tool: Tool) -> Str {
  :sprinkle => "Tap the sky, stroke it or flick it to find out."
  :ask      => "Tap a speck, or its tile, to see how it fared."
}

table sky_label_for(tool: Tool) -> Str {
  :sprinkle => "Dust orbiting a planet and its moon. Tap, stroke or flick to add more."
  :ask      => "Dust orbiting a planet and its moon. Tap a speck or a tile to ask about it."
}

view Page() {
  <main class="dark" on.keydown={help.press(event)}>
    <div class="panel">
      <header>
        <h1>"Companions of the Moon"</h1>
        <p>"Where can dust keep a moon company? " {invitation_to(controls.chosen.tool)}</p>
        <ToolSwitch/>
      </header>
      <ViewControls has_flicked_dust={@latest.has_flicked_dust}/>
      <TimeControls month={@latest.month}/>
      <Legend latest={@latest}/>
      <footer class="row"><NewSky/><Help/></footer>
    </div>
    <div class="sky">
      <canvas
        id="sky"
        role="application"
        tabindex="0"
        aria-label={sky_label_for(controls.chosen.tool)}
        aria-describedby="sight-keys"
        on.mount={@screen = element}
        on.keydown={if @screen is some(canvas) { sight.press(event, size_of(canvas)) }}
        on.pointerdown={pointer.press(event)}
        on.pointermove={pointer.move(event)}
        on.pointerup={pointer.lift(event)}
        on.pointercancel={pointer.cancel(event)}
        on.wheel={pointer.turn_wheel(event)}
      ></canvas>
      for index, label in @words key index {
        <span class="mark mark-{label.kind.name}" style.left="{label.x}px" style.top="{label.y}px">
          {label.text}
        </span>
      }
      <Sight/>
      if @has_gpu == false {
        <p class="alert">"This page needs a browser that has WebGPU."</p>
      }
    </div>
    // A pick can end while the GPU is away, when there's no frame to take back the answer.
    if controls.chosen.picked is not none and @answer is some((facts, moment)) {
      <Card facts={facts} moment={moment}/>
    }
  </main>
}
