// The keyboard's shortcuts.
import widgets/shortcuts { Command }
import ./clock
import ./colony
import ./music
import ./rooms

pub type Shortcut = play | tick | wind | oil | music | guide

pub const commands: List<Command<Shortcut>> = [
  Command { id: Shortcut.play, label: "Play or pause", keys: "p" },
  Command { id: Shortcut.tick, label: "One tick", keys: "t" },
  Command { id: Shortcut.wind, label: "Wind all", keys: "w" },
  Command { id: Shortcut.oil, label: "Oil all", keys: "o" },
  Command { id: Shortcut.music, label: "Music box", keys: "m" },
  Command { id: Shortcut.guide, label: "This guide", keys: "?" },
]

var listener = shortcuts.Listener()

pub fn press(event: KeyEvent) {
  shortcut = @listener.press(event, commands) else return
  match shortcut {
    :play => clock.toggle()
    :tick => clock.tick_once()
    :wind => colony.wind(colony.everyone)
    :oil => colony.oil(colony.everyone)
    :music => music.toggle()
    :guide => rooms.show_guide(true)
  }
}
