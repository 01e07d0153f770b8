// The toolbar and its keys, and the list of challenges.
import icons { Icon }
import widgets/dialog
import widgets/shortcuts
import ./challenges { Challenge }
import ./device
import ./double_clicks
import ./hand { Tool }
import ./keeping
import ./layouts { Design }
import ./play

table Command | label: Str   | keys: shortcuts.Keys | icon: icons.Drawing | tip: Str {
  shape       | "Shape"      | "s"                  | icons.pickaxe       | "Chip the lip, and lay or move ledges"
  mend        | "Mend"       | "m"                  | icons.eraser        | "Fill a notch, or take back a ledge"
  undo        | "Undo"       | "z"                  | icons.undo_2        | "Take back your last change"
  air         | "Air"        | "a"                  | icons.wind          | "Show the damp air, and the drops that are about to break"
  example     | "Example"    | "e"                  | icons.sparkles      | "Build one way to water every garden"
  best        | "Best"       | "e"                  | icons.medal         | "Rebuild your win with the fewest ledges"
  clear       | "Clear"      | "c"                  | icons.rotate_ccw    | "Go back to the bare cliff"
  challenges  | "Challenges" | "h"                  | icons.trophy        | "Choose a challenge, or Free play"
}

pub var tool = Tool.shape
var shows_list = false
var listener = shortcuts.Listener()

// In a challenge, Best takes the place of Example, and its key.
live builder = if play.report.challenge == :free_play { Command.example } else { Command.best }
live best = keeping.records.of(play.report.challenge)

pub fn press_key(event: KeyEvent) {
  if event.repeat { return }
  offered = [Command.shape, :mend, :undo, :air, @builder, :clear, :challenges]
  commands = offered.map(id => shortcuts.Command { id, label: id.label, keys: id.keys })
    + [shortcuts.Command { id: Command.undo, label: Command.undo.label, keys: "mod+z" }]
  if @listener.press(event, commands) is some(command) { run(command) }
}

fn run(command: Command) {
  match command {
    :shape => @tool = :shape
    :mend => @tool = :mend
    :undo => play.send(:undo)
    :air => play.toggle_air()
    :example => build(:example)
    :best => if @best is some(cliff) { build(:best(cliff)) }
    :clear => build(:bare)
    :challenges => @shows_list = device.has_gpu != false
  }
}

action build(design: Design) {
  skip if running

  // Without WebGPU the kept cliff isn't shown, and can't be given up.
  if device.has_gpu == false { return }
  if play.has_work_to_lose {
    question = "Give up your notches and ledges?"
    is_accepted = await dialog.confirm(question, accept: "Give them up", is_destructive: true)
    double_clicks.note_closing()
    if not is_accepted { return }
  }

  play.send(:build(design))
  @tool = :shape
}

pub view Toolbar() {
  <div class="toolbar glass">
    <Button command={:shape} is_on={@tool == :shape}/>
    <Button command={:mend} is_on={@tool == :mend}/>
    <Button command={:undo} is_disabled={not play.report.can_undo}/>
    <Button command={:air} is_on={play.shows_air}/>
    <Button command={@builder} is_disabled={@builder == :best and @best is none}/>
    <Button command={:clear}/>
    <Button command={:challenges}/>
  </div>
}

view Button(command: Command, is_on: Bool? = none, is_disabled: Bool = false) {
  <button
    class="ghost small"
    aria-pressed={is_on}
    disabled={is_disabled}
    data-tip={command.tip}
    data-tip-keys={command.keys.upper_ascii()}
    on.click={run(command)}
  >
    <Icon name={command.icon}/>{command.label}
  </button>
}

fn close_list() {
  @shows_list = false
  double_clicks.note_closing()
}

// It's modal, so the press that closes it reaches nothing behind.
pub view ChallengeList() {
  if @shows_list {
    <dialog.Dialog class="challenges" aria-label="Challenges" on.close={close_list()}>
      <header>
        <h2>"Challenges"</h2>
        <button class="ghost icon" aria-label="Close" on.click={close_list()}>
          <Icon name={icons.x}/>
        </button>
      </header>
      <p>"Keep a challenge's gardens in bloom for 30 seconds, without changing the cliff."</p>
      <ul>
        for challenge in Challenge.all { <Entry challenge={challenge}/> }
      </ul>
    </dialog.Dialog>
  }
}

view Entry(challenge: Challenge) {
  live is_present = challenge == play.report.challenge

  fn choose() {
    play.choose(challenge)
    close_list()
  }

  <li>
    <button class="plain" aria-current={@is_present} autofocus={@is_present} on.click={choose()}>
      <strong>{challenge.title}</strong>
      if keeping.records.of(challenge) is some(cliff) {
        <span class="best">"Best: {cliff.spans.size.with_noun("ledge", "ledges")}"</span>
      } else if challenge != :free_play {
        <span class="best">"No best yet"</span>
      }
      <span class="goal">
        {challenge.goal()}
        if challenge.twist is some(twist) { " {twist}" }
      </span>
    </button>
  </li>
}
