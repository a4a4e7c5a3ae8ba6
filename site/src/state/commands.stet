// The keyboard's shortcuts.
import widgets/shortcuts { Command }
import ./desk
import ./editor
import ./viewport

pub type Action = add_evidence | play | zoom_in | zoom_out | undo | redo | help

pub const all: List<Command<Action>> = [
  Command { id: Action.add_evidence, label: "Add evidence", keys: "e" },
  Command { id: Action.play, label: "Play or pause", keys: "k" },
  Command { id: Action.zoom_in, label: "Zoom in", keys: "i" },
  Command { id: Action.zoom_out, label: "Zoom out", keys: "o" },
  Command { id: Action.undo, label: "Undo", keys: "mod+z" },
  Command { id: Action.redo, label: "Redo", keys: "mod+shift+z" },
  Command { id: Action.help, label: "How it works", keys: "?" },
]

pub var shows_help = false

pub fn close_help() { @shows_help = false }

pub fn run(chosen: Action) {
  match chosen {
    :add_evidence => editor.open(:source(none))
    :play => viewport.play_or_pause()
    :zoom_in => viewport.zoom_in()
    :zoom_out => viewport.zoom_out()
    :undo => desk.undo_change()
    :redo => desk.redo_change()
    :help => @shows_help = true
  }
}
