// The keyboard's shortcuts.
import widgets/shortcuts { Command }
import ./desk
import ./session
import ./towns { Town, all_towns }

pub type Shortcut = undo | redo | clear | help | show(Town?)

var listener = shortcuts.Listener()

pub live commands: List<Command<Shortcut>> = [
  Command { id: Shortcut.undo, label: "Undo", keys: "mod+z" },
  Command { id: Shortcut.redo, label: "Redo", keys: "mod+shift+z" },
  Command { id: Shortcut.clear, label: "Cancel, or clear the marks", keys: "escape" },
  Command { id: Shortcut.help, label: "Help", keys: "?" },
  Command { id: Shortcut.show(none), label: "Show all editions", keys: "0" },
]
  + all_towns.map(town => Command {
    id: Shortcut.show(town),
    label: "Show {desk.plan.town_names[town]}",
    keys: "{town + 1}",
  })

pub fn press(event: KeyEvent) {
  shortcut = @listener.press(event, @commands) else return
  match shortcut {
    :undo => desk.undo_change()
    :redo => desk.redo_change()
    :clear => session.clear_hand_and_marks()
    :help => session.open(:help)
    :show(edition) => session.show_edition(edition)
  }
}
