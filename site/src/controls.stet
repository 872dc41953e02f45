// The settings that are in force, and the controls that change them.
import icons { Icon }
import shading { Vec2 }
import ./aim { Question }
import ./census { Sheet }
import ./history { Class }
import ./settings { Pace, Settings, Spotlight, Subject, Tool }
import ./viewpoint { Outlook }

pub var chosen = Settings {}
pub var has_looked = false

// This waits for the next frame, as a gesture does.
var question: Question? = none

pub fn look(outlook: Outlook) { (@chosen.outlook, @has_looked) = (outlook, true) }

pub fn show(subject: Subject) {
  @chosen.subject = subject
  if subject == :atlas { hold_moon_still() }
}

// The atlas and the shapes of paths can only be made out in a view that turns.
fn hold_moon_still() {
  if @chosen.outlook == :stars { look(:turning) }
}

pub fn ask(at: Vec2) {
  @question = Question { at, subject: @chosen.subject, sheet: @chosen.sheet }
}

pub fn take_question() -> Question? {
  if @question is none { none } else { @question.take() }
}

pub fn pick(number: Size) {
  (@chosen.picked, @chosen.spotlight) = (number, none)
  hold_moon_still()
}

pub fn end_pick() { (@chosen.picked, @question) = (none, none) }

pub fn toggle_spotlight(class: Class) {
  end_pick()
  @chosen.spotlight = if @chosen.spotlight?.class == class { none } else { Spotlight { class } }
  if @chosen.spotlight is not none { hold_moon_still() }
}

pub fn show_another() {
  if edit @chosen.spotlight is some(spotlight) { spotlight.skipped += 1 }
}

pub fn toggle_pause() { @chosen.is_paused = not @chosen.is_paused }

pub fn set_pace(pace: Pace) { (@chosen.pace, @chosen.is_paused) = (pace, false) }

// Unlike the sky's own buttons, this leaves a paused sky paused.
pub fn set_replay_pace(pace: Pace) { @chosen.pace = pace }

table label_of(outlook: Outlook) -> Str {
  :stars   => "Still stars"
  :turning => "Still moon"
  :close   => "Close up"
}

table title_of(sheet: Sheet) -> Str {
  :gentle  => "Set down gently"
  :flicked => "Flicked"
}

table atlas_caption_of(sheet: Sheet, has_flicked_dust: Bool) -> Str {
  :gentle  | _     => "Each tile is where a speck was set down gently, in the color of what it became."
  :flicked | true  => "Each tile is where a speck was flicked from, in the color of what it became."
  :flicked | false => "This sheet is empty, since no dust has been flicked. Flick some to paint it."
}

table dust_caption_of(outlook: Outlook) -> Str {
  :stars   => "Against the stars, everything circles the planet, and the paths are a tangle."
  :turning => "The view turns once a month, holding the moon still. These are the very same paths."
  :close   => "Dust slips in and out through the gates at L1 and L2. Drop some beside the moon."
}

pub view ToolSwitch() {
  <div class="segmented" role="group" aria-label="What a tap does">
    for tool in Tool.all {
      <button aria-pressed={@chosen.tool == tool} on.click={@chosen.tool = tool}>
        {tool.label}
      </button>
    }
  </div>
}

pub view ViewControls(has_flicked_dust: Bool) {
  <section>
    <h2>"View"</h2>
    <div class="segmented" role="group" aria-label="View">
      for outlook in Outlook.all {
        <button aria-pressed={@chosen.outlook == outlook} on.click={look(outlook)}>
          {label_of(outlook)}
        </button>
      }
    </div>
    <div class="segmented" role="group" aria-label="Subject">
      for subject in Subject.all {
        <button aria-pressed={@chosen.subject == subject} on.click={show(subject)}>
          {subject.label}
        </button>
      }
    </div>
    if @chosen.subject == :atlas {
      <div class="segmented" role="group" aria-label="Sheet of the atlas">
        for sheet in Sheet.all {
          <button aria-pressed={@chosen.sheet == sheet} on.click={@chosen.sheet = sheet}>
            {title_of(sheet)}
          </button>
        }
      </div>
    }
    <p id="caption" class="muted">
      match @chosen.subject {
        :atlas => "{atlas_caption_of(@chosen.sheet, has_flicked_dust)}"
        :dust => "{dust_caption_of(@chosen.outlook)}"
      }
    </p>
    <label>
      <input
        type="checkbox"
        checked={edit @chosen.is_widened}
        disabled={@chosen.outlook == :close}
      />
      "Widen the ring, to see its shapes"
    </label>
  </section>
}

pub view TimeControls(month: Int) {
  <section>
    <h2 id="month">"Month {month.with_commas()}"</h2>
    <div class="segmented" role="group" aria-label="Pace">
      <button aria-label="Pause" aria-pressed={@chosen.is_paused} on.click={toggle_pause()}>
        <Icon name={icons.pause}/>
      </button>
      for pace in Pace.all {
        <button
          aria-pressed={@chosen.pace == pace and not @chosen.is_paused}
          on.click={set_pace(pace)}
        >
          {pace.label}
        </button>
      }
    </div>
    <label>
      <input type="checkbox" checked={edit @chosen.is_surveying}/>"Let the club sprinkle too"
    </label>
  </section>
}
