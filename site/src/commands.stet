// The keyboard's shortcuts.
import widgets/shortcuts { Command }
import ./state/editor { Tool, tool_key }
import ./state/roofs

type Action = choose(Tool) | undo | redo

const all: List<Command<Action>> = [
  choosing(:pin(:hail)),
  choosing(:pin(:wear)),
  choosing(:pin(:foot)),
  choosing(:eraser),
  Command { id: :undo, label: "Undo", keys: "mod+z" },
  Command { id: :redo, label: "Redo", keys: "mod+shift+z" },
]

fn choosing(tool: Tool) -> Command<Action> {
  Command { id: :choose(tool), label: tool.label(), keys: tool_key(tool) }
}

var listener = shortcuts.Listener()

pub fn press(event: KeyEvent) {
  chosen = @listener.press(event, all) else return
  match chosen {
    :choose(tool) => editor.choose_tool(tool)
    :undo => roofs.undo()
    :redo => roofs.redo()
  }
}
