// The keyboard's shortcuts, and the dialog that explains the sky and lists them.
import icons { Icon }
import widgets/dialog { Dialog }
import widgets/shortcuts { Command, Listener, Sheet }
import ./controls
import ./pointer

type Action = turn | close_up | atlas | toss | pause | end_pick | explain

const commands: List<Command<Action>> = [
  Command { id: Action.turn, label: "Turn with the moon, or stop turning", keys: "t" },
  Command { id: Action.close_up, label: "Go close up, or back", keys: "c" },
  Command { id: Action.atlas, label: "Show the atlas, or the dust", keys: "a" },
  Command { id: Action.toss, label: "Drop a cloud somewhere on the moon's orbit", keys: "d" },
  Command { id: Action.pause, label: "Pause, or go on", keys: "p" },
  Command { id: Action.end_pick, label: "Close a speck's card", keys: "escape" },
  Command { id: Action.explain, label: "Show this page", keys: "?" },
]

var listener = Listener()
var is_open = false

pub fn press(event: KeyEvent) {
  chosen = controls.chosen
  wanted = @listener.press(event, commands) else return
  match wanted {
    :turn => controls.look(if chosen.outlook == :stars { :turning } else { :stars })
    :close_up => controls.look(if chosen.outlook == :close { :turning } else { :close })
    :atlas => controls.show(if chosen.subject == :atlas { :dust } else { :atlas })
    :toss => pointer.add(:toss)
    :pause => controls.toggle_pause()
    :end_pick => controls.end_pick()
    :explain => @is_open = true
  }
}

pub view Help() {
  <button class="ghost small" on.click={@is_open = true}>
    <Icon name={icons.telescope}/>"How it works"
  </button>
  if @is_open {
    <Dialog aria-label="How the sky works" on.close={@is_open = false}>
      <h2>"How the sky works"</h2>
      <p>
        "Dust feels only the pulls of the planet and the moon. A speck that catches up with the "
        "moon is tugged into a wider, slower orbit, and so it falls behind again. That's the "
        "turnaround that makes tadpoles and horseshoes. L1 to L5 are where the pulls balance."
      </p>
      <p>
        "A tap or a stroke sets dust on a circular orbit, and a flick gives it a push too. Try "
        "near L4 for tadpoles, just outside L3 for horseshoes, and beside the moon for borrowed "
        "loops. Scroll or pinch to zoom. To do all that by keys, Tab to the sky."
      </p>
      <p>
        "Switch to Ask, and a tap picks a flying speck, or a tile of the atlas, in place of adding "
        "dust. Its card tells how it began and what became of it and its cloud. Replay flies it "
        "again from its release, and the slider goes to any month. At the sight, Enter asks."
      </p>
      <Sheet commands={commands}/>
      <footer><button on.click={@is_open = false}>"Back to the sky"</button></footer>
    </Dialog>
  }
}
