// Starting over, with a choice of moons.
import icons { Icon }
import widgets/dialog { Dialog }
import ./controls
import ./orbit { Moon }
import ./pointer

var wanted: Moon? = none

// The moon that a person has asked for since the last call, if they have.
pub fn take_request() -> Moon? { @wanted.take() }

table name_of(moon: Moon) -> Str {
  :light  => "A light moon"
  :medium => "A middling moon"
  :heavy  => "A heavy moon"
}

table promise_of(moon: Moon) -> Str {
  :light  => "Its harbors are narrow and slow, and full of horseshoes."
  :medium => "It keeps a little of every kind of company."
  :heavy  => "Like our own, it borrows dust in wide loops, and spares only a few tadpoles."
}

pub view NewSky() {
  var is_asking = false

  fn choose(moon: Moon) {
    (@wanted, @is_asking) = (moon, false)

    // Any gesture that's still waiting for a frame was meant for the old sky.
    _ = pointer.take_gestures()
    controls.end_pick()
  }

  <button class="ghost small" on.click={@is_asking = true}>
    <Icon name={icons.rotate_ccw}/>"New sky"
  </button>
  if @is_asking {
    <Dialog aria-label="Choose a moon" on.close={@is_asking = false}>
      <h2>"Choose a moon"</h2>
      <p class="muted">"This clears the dust, the counts and the atlas."</p>
      for moon in Moon.all {
        <button class="plain moon" aria-label={name_of(moon)} on.click={choose(moon)}>
          <strong>"{name_of(moon)}, with {(moon.mass * 100.0).round_to(3)}% of the mass"</strong>
          <span class="muted">{promise_of(moon)}</span>
        </button>
      }
      <footer><button autofocus on.click={@is_asking = false}>"Keep this sky"</button></footer>
    </Dialog>
  }
}
