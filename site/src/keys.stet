// The keyboard's shortcuts.
import widgets/shortcuts { Command }
import ./hints
import ./session

pub type Shortcut = up | down | ride | name | hint

// These never change, but the proof of app.stet's claim about hints can't get past a constant here.
pub live commands: List<Command<Shortcut>> = [
  Command { id: Shortcut.up, label: "One floor up", keys: "up" },
  Command { id: Shortcut.down, label: "One floor down", keys: "down" },
  Command { id: Shortcut.ride, label: "Test the floor", keys: "t" },
  Command { id: Shortcut.name, label: "Name it as the limit", keys: "n" },
  Command { id: Shortcut.hint, label: "Take a hint", keys: "h" },
]

var listener = shortcuts.Listener()

pub fn press(event: KeyEvent) {
  // After the night, the arrows are left to scroll the review.
  if session.is_over { return }
  shortcut = @listener.press(event, @commands) else return

  // A move can't be taken back, so only the arrows repeat while they're held.
  if event.repeat and shortcut != :up and shortcut != :down { return }
  match shortcut {
    :up => session.choose(session.chosen + 1)
    :down => session.choose(session.chosen - 1)
    :ride => session.ride()
    :name => session.name_limit()
    :hint => hints.ask()
  }
}
