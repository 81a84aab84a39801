// The keyboard. One list feeds both the keys and the help sheet.
import widgets/shortcuts
import ./exhibit
import ./probes { Kind }

pub type Action =
  | nudge(across: Int, down: Int)
  | turn(eighths: Int)
  | next_magnet
  | place(Kind)
  | switch_storm
  | switch_just_one
  | remove
  | undo
  | redo

fn command(keys: shortcuts.Keys, label: Str, id: Action) -> shortcuts.Command<Action> {
  shortcuts.Command { id, label, keys }
}

pub const commands: List<shortcuts.Command<Action>> = [
  command("left", "Move left", :nudge(-1, 0)),
  command("right", "Move right", :nudge(1, 0)),
  command("up", "Move up", :nudge(0, -1)),
  command("down", "Move down", :nudge(0, 1)),
  command("r", "Turn the magnet right", :turn(1)),
  command("shift+r", "Turn the magnet left", :turn(-1)),
  command("m", "Select a magnet", :next_magnet),
  command("p", "Release a puff", :place(:puff)),
  command("c", "Place a compass", :place(:compass)),
  command("s", "Turn the storm on or off", :switch_storm),
  command("o", "Turn “Just one” on or off", :switch_just_one),
  command("backspace", "Remove a puff or compass", :remove),
  command("mod+z", "Undo", :undo),
  command("mod+shift+z", "Redo", :redo),
]

var listener = shortcuts.Listener()

pub fn press(event: KeyEvent) {
  if event.key == "Delete" { return exhibit.remove_probe() }

  chosen = @listener.press(event, commands) else return
  match chosen {
    :nudge(across, down) => exhibit.nudge(across, down)
    :turn(eighths) => exhibit.turn_magnet(eighths)
    :next_magnet => exhibit.next_magnet()
    // A held key would soon pick up every probe that's out, and use it again.
    :place(kind) => if not event.repeat { exhibit.place_in_open(kind) }
    :switch_storm => if not event.repeat { exhibit.switch_storm() }
    :switch_just_one => if not event.repeat { exhibit.switch_just_one() }
    :remove => exhibit.remove_probe()
    :undo => exhibit.undo()
    :redo => exhibit.redo()
  }
}
