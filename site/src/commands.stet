// The commands for playing a round or building a field, which the keys and the buttons both run.
import widgets/shortcuts { Command }
import ./aiming
import ./dragging
import ./hints
import ./play
import ./rules/aim { Aim }
import ./rules/game { Shooter }
import ./sound
import ./workshop

pub type Action =
  | turn(half_degrees: Int)
  | add_power(Int)
  | shoot
  | cancel_pull
  | take_back
  | restart
  | watch_keeper
  | toggle_chart
  | toggle_sound
  | show_help

pub const commands: List<Command<Action>> = [
  Command { id: :turn(-4), label: "Aim counterclockwise", keys: "left" },
  Command { id: :turn(4), label: "Aim clockwise", keys: "right" },
  Command { id: :turn(-1), label: "A hair counterclockwise", keys: "shift+left" },
  Command { id: :turn(1), label: "A hair clockwise", keys: "shift+right" },
  Command { id: :add_power(2), label: "Harder", keys: "up" },
  Command { id: :add_power(-2), label: "Softer", keys: "down" },
  Command { id: :shoot, label: "Shoot", keys: "space" },
  Command { id: :cancel_pull, label: "Let go without shooting", keys: "escape" },
  Command { id: :take_back, label: "Undo a shot", keys: "z" },
  Command { id: :restart, label: "Restart the level", keys: "r" },
  Command { id: :toggle_chart, label: "Show or hide the chart", keys: "c" },
  Command { id: :toggle_sound, label: "Sound on or off", keys: "m" },
  Command { id: :show_help, label: "How to play", keys: "?" },
]

const workshop_commands =
  commands.filter(command => command.id is :cancel_pull | :take_back | :toggle_sound | :show_help)

var listener = shortcuts.Listener()

pub fn press(key: KeyEvent) {
  if play.is_building {
    if @listener.press(key, workshop_commands) is some(action) { run(action) }
    return
  }

  // Holding Space acts only once. Left to the browser, its repeats would scroll the page, or press
  // a button that has since taken the focus.
  if key.key == " " and key.repeat { return key.prevent_default() }

  // Space belongs to the control that has the focus, if one does.
  if key.key == " " and not key.target_is_self { return }
  if @listener.press(key, commands) is some(action) { run(action) }
}

pub fn run(action: Action) {
  match action {
    :turn(half_degrees) => adjust(aiming.aim.nudged(half_degrees: half_degrees))
    :add_power(power) => adjust(aiming.aim.nudged(power: power))
    :shoot => aiming.shoot()
    :cancel_pull => let_go()
    :take_back => if play.is_building { workshop.take_back() } else { play.take_back() }
    :restart => start_again(:player)
    :watch_keeper => start_again(:keeper)
    :toggle_chart => hints.toggle_chart()
    :toggle_sound => sound.toggle()
    :show_help => {
      let_go()
      hints.set_help(true)
    }
  }
}

// Drops a pull or a drag that the pointer has begun.
pub fn let_go() {
  aiming.cancel_pull()
  dragging.cancel()
}

fn start_again(shooter: Shooter) {
  let_go()
  play.start_again(shooter)
  show_field()
}

// Someone who aims with the arrows will press Space next, so that mustn't land on another button.
fn adjust(aim: Aim) {
  aiming.set_aim(aim)
  Window.focus("shoot")
  show_field()
}

// In a window with one column, the page follows the focus to the buttons below the field.
fn show_field() { Window.scroll_into_view("field") }
