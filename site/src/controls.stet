// The toolbar and its keys.
import icons { Icon }
import widgets/dialog
import widgets/shortcuts
import ./hand { Tool }
import ./play
import ./world { Move }

table Command | label: Str | keys: shortcuts.Keys | icon: icons.Drawing | tip: Str {
  shape       | "Shape"    | "s"                  | icons.pickaxe       | "Chip the lip, and lay or move ledges"
  mend        | "Mend"     | "m"                  | icons.eraser        | "Fill a notch, or take back a ledge"
  air         | "Air"      | "a"                  | icons.wind          | "Show the damp air, and the drops that are about to break"
  example     | "Example"  | "e"                  | icons.sparkles      | "Build one way to water every garden"
  clear       | "Clear"    | "c"                  | icons.rotate_ccw    | "Go back to the bare cliff"
}

pub var tool = Tool.shape
var listener = shortcuts.Listener()

pub fn press_key(event: KeyEvent) {
  if event.repeat { return }
  commands = Command.all.map(id => shortcuts.Command { id, label: id.label, keys: id.keys })
  if @listener.press(event, commands) is some(command) { run(command) }
}

fn run(command: Command) {
  match command {
    :shape => @tool = :shape
    :mend => @tool = :mend
    :air => play.toggle_air()
    :example => replace_layout(:build_cascade)
    :clear => replace_layout(:clear)
  }
}

action replace_layout(move: Move) {
  skip if running

  // Without WebGPU the kept cliff isn't shown, and can't be given up.
  if play.has_gpu == false { return }
  if play.has_work_to_lose {
    question = "Give up your notches and ledges?"
    if not await dialog.confirm(question, accept: "Give them up", is_destructive: true) { return }
  }

  play.send(move)
  @tool = :shape
}

pub view Toolbar() {
  <div class="toolbar glass">
    <Button command={:shape} is_on={@tool == :shape}/>
    <Button command={:mend} is_on={@tool == :mend}/>
    <Button command={:air} is_on={play.shows_air}/>
    <Button command={:example}/>
    <Button command={:clear}/>
  </div>
}

view Button(command: Command, is_on: Bool? = none) {
  <button
    class="ghost small"
    aria-pressed={is_on}
    data-tip={command.tip}
    data-tip-keys={command.keys.upper_ascii()}
    on.click={run(command)}
  >
    <Icon name={command.icon}/>{command.label}
  </button>
}
