// The keyboard's shortcuts.
import widgets/shortcuts { Command }
import ./aiming
import ./circuit { Strength, max_strength }
import ./hints
import ./planning
import ./presses
import ./undoing

pub type Action =
  | strength(Strength)
  | weaker
  | stronger
  | switch
  | launch
  | pencil
  | remove
  | undo
  | restart
  | hint

// These are the ones that the help lists.
pub const named: List<Command<Action>> = [
  Command { id: Action.weaker, label: "Weaker", keys: "left" },
  Command { id: Action.stronger, label: "Stronger", keys: "right" },
  Command { id: Action.switch, label: "Switch branch", keys: "b" },
  Command { id: Action.launch, label: "Launch, or run the plan", keys: "l" },
  Command { id: Action.pencil, label: "Pencil", keys: "p" },
  Command { id: Action.remove, label: "Remove the selected entry", keys: "delete" },
  Command { id: Action.undo, label: "Undo", keys: "z" },
  Command { id: Action.restart, label: "Restart", keys: "r" },
  Command { id: Action.hint, label: "Hint", keys: "h" },
]

// A Mac's Delete key is Backspace.
const backspace = Command { id: Action.remove, label: "Remove", keys: "backspace" }

pub const all: List<Command<Action>> = named + [backspace] + List.filled_by(max_strength, i => {
  Command { id: Action.strength(i + 1), label: "Strength {i + 1}", keys: "{i + 1}" }
})

pub fn run(action: Action, is_repeat: Bool) {
  if is_repeat and not (action is :weaker | :stronger) { return }
  match action {
    :strength(strength) => aiming.set_strength(strength)
    :weaker => aiming.set_strength(max(aiming.choice.strength - 1, 1))
    :stronger => aiming.set_strength(min(aiming.choice.strength + 1, max_strength))
    :switch => aiming.switch_branch()
    :launch => presses.shortcut()
    :pencil => planning.pencil()
    :remove => planning.remove()
    :undo => undoing.undo()
    :restart => undoing.restart()
    :hint => hints.ask()
  }

  // This makes Space and Enter launch next, without taking those keys from the other buttons.
  Window.focus("launch")
}
