// The keyboard's shortcuts.
import widgets/shortcuts { Command }
import ./state/editor { Tool, tool_key }
import ./state/roofs

pub type Action = choose(Tool) | undo | redo

pub const all: List<Command<Action>> = [
  choosing(:pin(:hail)),
  choosing(:pin(:wear)),
  choosing(:pin(:foot)),
  choosing(:eraser),
  Command { id: :undo, label: "Undo", keys: "mod+z" },
  Command { id: :redo, label: "Redo", keys: "mod+shift+z" },
]

fn choosing(tool: Tool) -> Command<Action> {
  Command { id: :choose(tool), label: tool.label(), keys: tool_key(tool) }
}

pub fn run(chosen: Action) {
  match chosen {
    :choose(tool) => editor.choose_tool(tool)
    :undo => roofs.undo()
    :redo => roofs.redo()
  }
}
