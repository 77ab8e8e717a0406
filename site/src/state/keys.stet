// The keyboard's commands.
import widgets/shortcuts { Command }
import ../rules/draft { Ending }
import ../rules/grid { Side }
import ./asking
import ./game
import ./history
import ./moves

pub type Order = move(Side) | cycle(Side) | hint | suppose | end(Ending) | undo | redo

// These work only while the board has the focus, so that the arrows can still scroll and change
// tabs.
pub const on_board: List<Command<Order>> = [
  Command { id: :move(:north), label: "Choose the room above", keys: "up" },
  Command { id: :move(:west), label: "Choose the room to the left", keys: "left" },
  Command { id: :move(:south), label: "Choose the room below", keys: "down" },
  Command { id: :move(:east), label: "Choose the room to the right", keys: "right" },
]

pub const anywhere: List<Command<Order>> = [
  Command { id: :cycle(:north), label: "Mark its top side", keys: "w" },
  Command { id: :cycle(:west), label: "Mark its left side", keys: "a" },
  Command { id: :cycle(:south), label: "Mark its bottom side", keys: "s" },
  Command { id: :cycle(:east), label: "Mark its right side", keys: "d" },
  Command { id: :hint, label: "Ask for a hint, or follow it", keys: "h" },
  Command { id: :suppose, label: "Suppose, in chalk", keys: "c" },
  Command { id: :end(:keep), label: "Keep the chalk", keys: "k" },
  Command { id: :end(:drop), label: "Drop the chalk", keys: "x" },
  Command { id: :end(:opposite), label: "Ink the opposite of the premise", keys: "o" },
  Command { id: :undo, label: "Undo", keys: "mod+z" },
  Command { id: :redo, label: "Redo", keys: "mod+shift+z" },
]

var listener = shortcuts.Listener()

pub fn press(event: KeyEvent, commands: [Command<Order>]) {
  order = @listener.press(event, commands) else return
  match order {
    :move(side) => if game.plan.grid.across(game.chosen.edge(side)) is some(next) {
      game.choose(next.room)
    }
    // A held key would otherwise spin a mark, spend every hint, or act on chalk that's just
    // arrived.
    :cycle(_) | :hint | :end(_) if event.repeat => {}
    :cycle(side) => moves.cycle(game.chosen.edge(side))
    :hint => asking.use_hint()
    :suppose => moves.suppose()
    :end(ending) => moves.end_supposition(ending)
    :undo => history.undo_change()
    :redo => history.redo_change()
  }
}
