// The keyboard. Space, Enter and the arrows are left to whichever control has the focus.
import widgets/shortcuts
import ../rules/gesture { nudged }
import ./demo
import ./dialogs
import ./game

pub table Key | keys: Str | label: Str {
  kick        | "k"       | "Kick the wheel"
  brake       | "b"       | "Touch the brake"
  roll        | "r"       | "Roll a marble"
  look_back   | "l"       | "Look back"
  slow_motion | "m"       | "Slow motion"
  aim_left    | "a"       | "Aim left"
  aim_right   | "d"       | "Aim right"
  faster      | "w"       | "A faster marble"
  slower      | "s"       | "A slower marble"
  help        | "?"       | "How to play"
}

pub live commands = Key.all.map(id => shortcuts.Command { id, label: id.label, keys: id.keys })

var listener = shortcuts.Listener()

pub fn press(event: KeyEvent) {
  // Cup's list counts as a text field, but no glaze begins with one of the game's letters.
  pressed = @listener.press(KeyEvent { ..event, in_text_field: false }, @commands) else return
  if demo.is_on and pressed is not :help | :slow_motion { return }
  match pressed {
    :kick => game.kick()
    :brake => game.brake()

    // A key that's held a moment too long mustn't spend a second marble.
    :roll => if not event.repeat { game.roll() }
    :slow_motion => if not event.repeat { game.toggle_slow_motion() }
    :look_back => game.look_back()
    :aim_left => game.set_ramp(nudged(game.ramp, degrees: -3))
    :aim_right => game.set_ramp(nudged(game.ramp, degrees: 3))
    :faster => game.set_ramp(nudged(game.ramp, faster: 1))
    :slower => game.set_ramp(nudged(game.ramp, faster: -1))
    :help => dialogs.show(:help)
  }
}

// Look back hears its own keys, and of the game's it takes only slow motion.
pub fn press_in_replay(event: KeyEvent) {
  if @listener.press(event, @commands) == :slow_motion and not event.repeat {
    game.toggle_slow_motion()
  }
}
