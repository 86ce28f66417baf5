// The keys: those that move the weaver's hand, and the shortcuts.
import shading { Vec2, vec2 }
import widgets/shortcuts { Command }
import ./drafts { Draft }
import ./dyes { Dye }
import ./help
import ./studio

// ## Her hand, while the canvas has the focus

const long_step: F32 = 10

fn direction_of(key: Str) -> Vec2? {
  match key {
    "ArrowLeft" => vec2(-1, 0)
    "ArrowRight" => vec2(1, 0)
    "ArrowUp" => vec2(0, -1)
    "ArrowDown" => vec2(0, 1)
    else => none
  }
}

pub fn press(event: KeyEvent) {
  if event.ctrl or event.alt or event.meta { return }
  if event.key == " " {
    studio.press_by_key()
  } else {
    direction = direction_of(event.key) else return
    studio.nudge(if event.shift { direction * long_step } else { direction })
  }

  event.prevent_default()
}

pub fn release(event: KeyEvent) {
  if event.key == " " { studio.release_by_key() }
}

// This goes after the canvas, whose focus shows the hint.
pub view KeyGuide() {
  <p id="key-hint" class="key-hint">
    "The arrows move your hand, and go further with Shift. Hold Space to press."
  </p>
  if studio.key_cursor is some(uv) {
    <div class="key-cursor" style.left="{uv.x * 100}%" style.top="{uv.y * 100}%"></div>
  }
}

// ## The shortcuts, wherever the focus is

type Shortcut = undo | pause | next_dye | next_draft | trace | look_back | return_to_loom | help

const commands: List<Command<Shortcut>> = [
  Command { id: :undo, label: "Undo a stroke or a rinse", keys: "mod+z" },
  Command { id: :pause, label: "Pause or go on", keys: "p" },
  Command { id: :next_dye, label: "Next color of paint", keys: "c" },
  Command { id: :next_draft, label: "Next threading", keys: "t" },
  Command { id: :trace, label: "Trace a motif", keys: "r" },
  Command { id: :look_back, label: "Look back along the cloth", keys: "b" },
  Command { id: :return_to_loom, label: "Return to the loom", keys: "l" },
  Command { id: :help, label: "Show this page", keys: "?" },
]

var listener = shortcuts.Listener()

pub fn run_shortcut(event: KeyEvent) {
  shortcut = @listener.press(event, commands) else return
  match shortcut {
    :undo => studio.undo()
    :pause => studio.toggle_pause()
    :next_dye => studio.choose_dye(following(Dye.all, studio.hand.brush.dye))
    :next_draft => studio.choose_draft(following(Draft.all, studio.draft))
    :trace => studio.toggle_trace()
    :look_back => studio.look_back()
    :return_to_loom => studio.return_to_loom()
    :help => help.open()
  }
}

fn following<T: Equal + Copy>(choices: [T], current: T?) -> T {
  position = choices.find_where(choice => current == choice) else -1
  choices[(position + 1) % choices.size]
}

pub view ShortcutList() { <shortcuts.Sheet commands={commands}/> }
