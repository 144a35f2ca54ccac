// What the keys and the toolbars' buttons do.
import widgets/shortcuts { Command, Listener }
import ./camera
import ./document
import ./editor { Tool }
import ./pointer

pub type Action =
  | pick_up(Tool)
  | back_out
  | remove
  | undo
  | redo
  | nudge(east: Int, south: Int)
  | zoom(F64)
  | fit

var listener = Listener()

pub live general: List<Command<Action>> = Tool.all.map(tool => Command {
  id: Action.pick_up(tool),
  label: tool.label,
  keys: tool.key,
})
  + [
    Command { id: :back_out, label: "Finish or cancel", keys: "escape" },
    Command { id: :undo, label: "Undo", keys: "mod+z" },
    Command { id: :redo, label: "Redo", keys: "mod+shift+z" },
    Command { id: :zoom(1.5), label: "Zoom in", keys: "plus" },
    Command { id: :zoom(1.0 / 1.5), label: "Zoom out", keys: "-" },
    Command { id: :fit, label: "Show the whole site", keys: "0" },
  ]

live for_selection: List<Command<Action>> = if editor.selected is none {
  []
} else {
  [
    Command { id: :remove, label: "Delete", keys: "delete" },
    Command { id: :remove, label: "Delete", keys: "backspace" },
    Command { id: :nudge(0, -1), label: "Move north", keys: "up" },
    Command { id: :nudge(0, 1), label: "Move south", keys: "down" },
    Command { id: :nudge(-1, 0), label: "Move west", keys: "left" },
    Command { id: :nudge(1, 0), label: "Move east", keys: "right" },
  ]
}

pub fn press(event: KeyEvent) {
  if @listener.press(event, @general + @for_selection) is some(action) { run(action) }
}

pub fn run(action: Action) {
  if pointer.abandon_drag() and action is :back_out | :undo { return }
  match action {
    :pick_up(tool) => editor.pick_up(tool)
    :back_out => editor.back_out()
    :remove => editor.remove_selected()
    :undo => document.step_back()
    :redo => document.step_forward()
    :nudge(east, south) => editor.nudge(east, south)
    :zoom(scale) => camera.zoom(scale)
    :fit => camera.fit()
  }

  if action is :undo | :redo { editor.forget_missing() }
}
