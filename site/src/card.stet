// The card of the speck that's picked, and the controls of its replay.
import icons { Icon }
import ./controls
import ./dossier { Dossier }
import ./guide
import ./playhead { Length, Playhead }
import ./settings { Pace }
import ./sky { Sky }

pub var cue = Playhead()

pub fn open(number: Size) {
  controls.pick(number)
  @cue = Playhead()
}

// A replay keeps the chosen pace whether or not the sky is paused.
pub fn play(watched: Sky, seconds: F64) {
  number = controls.chosen.picked else return
  @cue.advance(Length.of(watched, number), seconds * controls.chosen.pace.months_a_second)
}

// The focus goes back to the sky, so that the keyboard can ask again.
fn close() {
  controls.end_pick()
  Window.focus("sky")
}

pub view Card(facts: Dossier, moment: Str) {
  <section class="speck-card" aria-labelledby="picked" on.keydown.escape={close()}>
    <header>
      <span class="swatch" style.color="{guide.css_color_of(facts.class)}"></span>
      <h2 id="picked" aria-live="polite">{facts.title()}</h2>
      <button class="ghost small" on.click={close()}><Icon name={icons.x}/>"Close"</button>
    </header>
    <ReplayControls moment={moment}/>
    <dl>
      for line in facts.lines() {
        <dt>{line.heading}</dt>
        <dd>{line.words}</dd>
      }
    </dl>
  </section>
}

view ReplayControls(moment: Str) {
  <div class="replay" role="group" aria-label="The replay">
    <button class="small" on.click={@cue.restart()}><Icon name={icons.play}/>"Replay"</button>
    <button
      class="small"
      aria-label="Pause the replay"
      aria-pressed={@cue.state == :paused}
      on.click={@cue.toggle_pause()}
    >
      <Icon name={icons.pause}/>
    </button>
    <select
      aria-label="The replay's pace"
      value={controls.chosen.pace}
      on.change={controls.set_replay_pace(value)}
    >
      for pace in Pace.all { <option value={pace.name}>{pace.label}</option> }
    </select>
    <input
      type="range"
      aria-label="Month of the replay"
      aria-valuetext={@cue.stop_in_words()}
      min="0"
      max={@cue.last_stop()}
      value={@cue.stop()}
      on.input={@cue.go_to(value)}
    />
    <p id="moment">{moment}</p>
  </div>
}
