// The keyboard: shortcuts that work anywhere, and the keys that move the hand round the maze.
import widgets/shortcuts { Command, Listener }
import ./chime { Chime, Pitch }
import ./commands
import ./editor
import ./hand { Tool }
import ./player

pub type Shortcut = play | one_beat | tool(Tool) | shift_note(steps: Int) | undo | redo

pub live bindings: List<Command<Shortcut>> = [
  Command { id: :play, label: "Play or pause", keys: "p" },
  Command { id: :one_beat, label: "Play one beat", keys: "b" },
  Command { id: :tool(:walls), label: "Walls", keys: "w" },
  Command { id: :tool(:chimes), label: "Chimes", keys: "c" },
  Command { id: :tool(:visitors), label: "Visitors", keys: "v" },
  Command { id: :shift_note(-1), label: "A lower note", keys: "," },
  Command { id: :shift_note(1), label: "A higher note", keys: "." },
  Command { id: :undo, label: "Undo", keys: "mod+z" },
  Command { id: :redo, label: "Redo", keys: "mod+shift+z" },
]

var listener = Listener()

pub fn press_on_page(event: KeyEvent) {
  if event.key == "Escape" { editor.cancel_and_stay() }
  shortcut = @listener.press(event, @bindings) else return
  match shortcut {
    :play => if not event.repeat { player.play_or_pause() }
    :one_beat => player.play_one_beat()
    :tool(tool) => editor.choose_tool(tool)
    :shift_note(steps) => if Pitch.of(editor.chosen_chime.pitch + steps) is some(pitch) {
      editor.choose_chime(Chime { ..editor.chosen_chime, pitch })
    }
    :undo => commands.undo()
    :redo => commands.redo()
  }
}

pub fn press_on_maze(event: KeyEvent) {
  if event.ctrl or event.meta or event.alt { return }
  match event.key {
    "ArrowLeft" => editor.steer(:shift(-1, 0))
    "ArrowRight" => editor.steer(:shift(1, 0))
    "ArrowUp" => editor.steer(:shift(0, -1))
    "ArrowDown" => editor.steer(:shift(0, 1))
    "t" | "T" => editor.steer(:turn)
    "f" | "F" => editor.steer(:flip)
    "m" | "M" => editor.steer(:pick_up)
    "Enter" => if not event.repeat { editor.confirm() }
    " " => if not event.repeat { player.play_or_pause() }
    else => return
  }

  event.prevent_default()
}
