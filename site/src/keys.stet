// The keys that sort fruit.
import widgets/shortcuts { Command }
import ./fruit { Label }
import ./sorting

type Move = call(Label) | take_back

const commands: List<Command<Move>> = [
  Command { id: :call(:lemon), label: "Lemon", keys: "left" },
  Command { id: :call(:lemon), label: "Lemon", keys: "l" },
  Command { id: :call(:melon), label: "Melon", keys: "right" },
  Command { id: :call(:melon), label: "Melon", keys: "m" },
  Command { id: :take_back, label: "Take that back", keys: "backspace" },
]

var listener = shortcuts.Listener()

pub fn press(event: KeyEvent) {
  // On other screens the arrows belong to the sliders and the tabs.
  game = sorting.current else return
  if game.next_fruit() is none { return }
  move = @listener.press(event, commands) else return

  // A key that's held down would label fruit that nobody has looked at.
  if event.repeat { return }
  match move {
    :call(label) => sorting.call(game.calls.size, label)
    :take_back => sorting.take_back()
  }
}
