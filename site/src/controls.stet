// The settings that are in force, and the controls that change them.
import icons { Icon }
import ./history { Class }
import ./settings { Pace, Settings, Spotlight, Subject }
import ./viewpoint { Outlook }

pub var chosen = Settings {}
pub var has_looked = false

pub fn look(outlook: Outlook) { (@chosen.outlook, @has_looked) = (outlook, true) }

pub fn show(subject: Subject) {
  @chosen.subject = subject
  if subject == :atlas { hold_moon_still() }
}

// The atlas and the shapes of paths can only be made out in a view that turns.
fn hold_moon_still() {
  if @chosen.outlook == :stars { look(:turning) }
}

pub fn toggle_spotlight(class: Class) {
  @chosen.spotlight = if @chosen.spotlight?.class == class { none } else { Spotlight { class } }
  if @chosen.spotlight is not none { hold_moon_still() }
}

pub fn show_another() {
  if edit @chosen.spotlight is some(spotlight) { spotlight.skipped += 1 }
}

pub fn toggle_pause() { @chosen.is_paused = not @chosen.is_paused }

pub fn set_pace(pace: Pace) { (@chosen.pace, @chosen.is_paused) = (pace, false) }

table label_of(outlook: Outlook) -> Str {
  :stars   => "Still stars"
  :turning => "Still moon"
  :close   => "Close up"
}

table caption_of(subject: Subject, outlook: Outlook) -> Str {
  :atlas | _        => "Each tile is where a speck started, in the color of what it became."
  :dust  | :stars   => "Against the stars, everything circles the planet, and the paths are a tangle."
  :dust  | :turning => "The view turns once a month, holding the moon still. These are the very same paths."
  :dust  | :close   => "Dust slips in and out through the gates at L1 and L2. Drop some beside the moon."
}

pub view ViewControls() {
  <section>
    <h2>"View"</h2>
    <div class="segmented" role="group" aria-label="View">
      for outlook in Outlook.all {
        <button aria-pressed={@chosen.outlook == outlook} on.click={look(outlook)}>
          {label_of(outlook)}
        </button>
      }
    </div>
    <div class="segmented" role="group" aria-label="Subject">
      for subject in Subject.all {
        <button aria-pressed={@chosen.subject == subject} on.click={show(subject)}>
          {subject.label}
        </button>
      }
    </div>
    <p id="caption" class="muted">{caption_of(@chosen.subject, @chosen.outlook)}</p>
    <label>
      <input
        type="checkbox"
        checked={edit @chosen.is_widened}
        disabled={@chosen.outlook == :close}
      />
      "Widen the ring, to see its shapes"
    </label>
  </section>
}

pub view TimeControls(month: Int) {
  <section>
    <h2 id="month">"Month {month.with_commas()}"</h2>
    <div class="segmented" role="group" aria-label="Pace">
      <button aria-label="Pause" aria-pressed={@chosen.is_paused} on.click={toggle_pause()}>
        <Icon name={icons.pause}/>
      </button>
      for pace in Pace.all {
        <button
          aria-pressed={@chosen.pace == pace and not @chosen.is_paused}
          on.click={set_pace(pace)}
        >
          {pace.label}
        </button>
      }
    </div>
    <label>
      <input type="checkbox" checked={edit @chosen.is_surveying}/>"Let the club sprinkle too"
    </label>
  </section>
}
