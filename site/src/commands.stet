// The keyboard's shortcuts.
import widgets/shortcuts { Command }
import ./playback
import ./workshop

pub type Shortcut = run | back | forward | taste | undo | redo

pub live all: List<Command<Shortcut>> = [
  Command { id: Shortcut.run, label: "Run or pause", keys: "mod+enter" },
  Command { id: Shortcut.back, label: "Step back", keys: "mod+shift+left" },
  Command { id: Shortcut.forward, label: "Step forward", keys: "mod+shift+right" },
  Command { id: Shortcut.taste, label: "Go to the tasting", keys: "mod+shift+enter" },
  Command { id: Shortcut.undo, label: "Undo", keys: "mod+z" },
  Command { id: Shortcut.redo, label: "Redo", keys: "mod+shift+z" },
]

pub fn obey(shortcut: Shortcut) {
  match shortcut {
    :run => playback.toggle()
    :back => playback.step_back()
    :forward => playback.step_forward()
    :taste => playback.finish()
    :undo => workshop.undo_change()
    :redo => workshop.redo_change()
  }
}
