// The keyboard's shortcuts for marking a review and moving through the sample.
import widgets/shortcuts { Command }

pub type Marking = feature_pen | judgment_pen | praise | complaint | clear
pub type Action = marking(Marking) | same_way | next | back

pub const marking: List<Command<Action>> = [
  Command { id: :marking(:feature_pen), label: "Feature pen", keys: "f" },
  Command { id: :marking(:judgment_pen), label: "Judgment pen", keys: "j" },
  Command { id: :marking(:praise), label: "Mark as praise", keys: "p" },
  Command { id: :marking(:complaint), label: "Mark as a complaint", keys: "c" },
  Command { id: :marking(:clear), label: "Clear the highlights", keys: "x" },
]

// A search result has none of these.
const on_cards: List<Command<Action>> = [
  Command { id: :same_way, label: "Mark it the same way", keys: "s" },
  Command { id: :next, label: "Next review", keys: "n" },
  Command { id: :back, label: "Previous review", keys: "b" },
]

pub const reading = marking + on_cards

var listener = shortcuts.Listener()

// A key that's held down acts once, or it would count reviews faster than anyone could see them.
pub fn action_of(key: KeyEvent, commands: [Command<Action>]) -> Action? {
  if key.repeat { none } else { @listener.press(key, commands) }
}
