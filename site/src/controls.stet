// The buttons that run the clock and undo, the keyboard, and the line of figures under the bench.
import icons { Icon }
import widgets/shortcuts { Command, Listener }
import ./history
import ./session
import ./tools/tool { Tool }

type Control = pause | hurry | restart | undo | redo | pick_up(Tool)

const commands: List<Command<Control>> = [
  Command { id: Control.pause, label: "Pause", keys: "." },
  Command { id: Control.hurry, label: "Fast forward", keys: "," },
  Command { id: Control.restart, label: "Start again", keys: "a" },
  Command { id: Control.undo, label: "Undo", keys: "mod+z" },
  Command { id: Control.redo, label: "Redo", keys: "mod+shift+z" },
] + Tool.all.map(tool => Command { id: Control.pick_up(tool), label: tool.label, keys: tool.key })

var listener = Listener()

pub fn press_key(event: KeyEvent) {
  if @listener.press(event, commands) is some(control) { run(control) }
}

fn run(control: Control) {
  match control {
    :pause => session.toggle(:paused)
    :hurry => session.toggle(:fast)
    :restart => session.open(session.example)
    :undo => session.undo()
    :redo => session.redo()
    :pick_up(tool) => session.pick_up(tool)
  }
}

pub view Controls() {
  <div class="controls" role="group" aria-label="Controls">
    <Button control={:pause} icon={icons.pause} aria-pressed={session.pace == :paused}/>
    <Button control={:hurry} icon={icons.fast_forward} aria-pressed={session.pace == :fast}/>
    <Button control={:restart} icon={icons.rotate_ccw}/>
    <Button control={:undo} icon={icons.undo_2} disabled={not history.can_undo}/>
    <Button control={:redo} icon={icons.redo_2} disabled={not history.can_redo}/>
  </div>
}

view Button(control: Control, icon: icons.Drawing, ...button) {
  command = commands.first_where(it => it.id == control) else return
  <button
    class="ghost icon"
    aria-label={command.label}
    data-tip={command.label}
    data-tip-keys={command.keys.replace("mod", "ctrl").upper_ascii()}
    on.click={run(control)}
    ...
  >
    <Icon name={icon}/>
  </button>
}

// The figures are counted afresh from the rig, so anyone can check that they add up.
pub view Books() {
  live books = session.books

  <p class="books">
    <span>
      "Water: {@books.poured.with_commas()} poured = {@books.in_play.with_commas()} here + {@books.drained.with_commas()} drained"
    </span>
    <span>"Air under lids and in hoses: {@books.air.with_commas()}"</span>
  </p>
}
