// The keyboard's shortcuts.
import widgets/shortcuts { Command }
import ./playback
import ./workshop

pub type Order = run | back | forward | taste | undo | redo

pub live all: List<Command<Order>> = [
  Command { id: Order.run, label: "Run or pause", keys: "mod+enter" },
  Command { id: Order.back, label: "Step back", keys: "mod+shift+left" },
  Command { id: Order.forward, label: "Step forward", keys: "mod+shift+right" },
  Command { id: Order.taste, label: "Go to the tasting", keys: "mod+shift+enter" },
  Command { id: Order.undo, label: "Undo", keys: "mod+z" },
  Command { id: Order.redo, label: "Redo", keys: "mod+shift+z" },
]

pub fn obey(order: Order) {
  match order {
    :run => playback.toggle()
    :back => playback.step_back()
    :forward => playback.step_forward()
    :taste => playback.finish()
    :undo => workshop.undo_change()
    :redo => workshop.redo_change()
  }
}
