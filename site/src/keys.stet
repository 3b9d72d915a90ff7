// Playing by the keyboard, and the help that lists its keys.
import widgets/dialog
import widgets/shortcuts { Command }
import ./play

type Action = arrow(play.Arrow) | drop | reel | reel_all | fly_again | help

const commands = [
  Command { id: Action.arrow(:pinch(-1)), label: "Pinch a part to the left", keys: "left" },
  Command { id: Action.arrow(:pinch(1)), label: "Pinch a part to the right", keys: "right" },
  Command { id: Action.arrow(:stretch), label: "Stretch it further", keys: "down" },
  Command { id: Action.arrow(:fling), label: "Fling it", keys: "up" },
  Command { id: Action.drop, label: "Put it back", keys: "escape" },
  Command {
    id: Action.arrow(:choose_kite(-1)),
    label: "Choose a kite tied to the left",
    keys: "shift+left",
  },
  Command {
    id: Action.arrow(:choose_kite(1)),
    label: "Choose a kite tied to the right",
    keys: "shift+right",
  },
  Command { id: Action.reel, label: "Reel in that kite, or the newest", keys: "backspace" },
  Command { id: Action.reel_all, label: "Reel in every kite", keys: "r" },
  Command { id: Action.fly_again, label: "Fly it again", keys: "f" },
  Command { id: Action.help, label: "Show this help", keys: "?" },
]

var listener = shortcuts.Listener()
var is_help_open = false

pub fn press(event: KeyEvent) {
  chosen = @listener.press(event, commands) else return
  match chosen {
    :arrow(arrow) => play.press_arrow(arrow)
    :drop => play.drop_grip()
    :reel => if not event.repeat { play.reel_by_key() }
    :reel_all => play.reel_all()
    :fly_again => play.fly_again()
    :help => open_help()
  }
}

pub fn open_help() {
  play.drop_grip()
  @is_help_open = true
}

pub view Help() {
  if @is_help_open {
    <dialog.Dialog aria-label="How to play" class="help" on.close={@is_help_open = false}>
      // The focus would otherwise go to the button, and scroll the instructions out of sight.
      <h2 tabindex="-1" autofocus>"How to fly a school"</h2>
      <p>
        "Drag any part of the tube and let go. The further you stretch it, the larger the kite. "
        "Click or tap a kite to reel it back in."
      </p>
      <p>
        "Once it's home, “Fly it again” sends the same kite back up, or all that “Reel all in” took. "
        "Only the last reeling is remembered, and a kite stays home if you've flung any of its tube "
        "since."
      </p>
      <p>
        "Each kite lifts at its knot, so one that's tied far out tips the school most. "
        "To fly, reach 100% lift with no more than 3° of tilt."
      </p>
      <p>
        "There are three layers of weather on the way up. A breeze makes the kites that are tied "
        "on its side pull half as hard again, and a gale twice as hard, so level the school anew "
        "in each layer. A downpour weighs as much as 120 m of tube."
      </p>
      <p>
        "The school waits below any air that it's too heavy for, until you fling more. "
        "Reach the top and float home, and the next morning brings new weather."
      </p>
      <shortcuts.Sheet commands={commands}/>
      <footer><button class="primary" on.click={@is_help_open = false}>"Got it"</button></footer>
    </dialog.Dialog>
  }
}
