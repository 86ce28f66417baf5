// The keys that move the weaver's hand while the canvas has the focus.
import shading { Vec2, vec2 }
import ./studio

const long_step: F32 = 10

fn direction_of(key: Str) -> Vec2? {
  match key {
    "ArrowLeft" => vec2(-1, 0)
    "ArrowRight" => vec2(1, 0)
    "ArrowUp" => vec2(0, -1)
    "ArrowDown" => vec2(0, 1)
    else => none
  }
}

pub fn press(event: KeyEvent) {
  if event.ctrl or event.alt or event.meta { return }
  if event.key == " " {
    studio.press_by_key()
  } else {
    direction = direction_of(event.key) else return
    studio.nudge(if event.shift { direction * long_step } else { direction })
  }

  event.prevent_default()
}

pub fn release(event: KeyEvent) {
  if event.key == " " { studio.release_by_key() }
}

// This goes after the canvas, whose focus shows the hint.
pub view KeyGuide() {
  <p id="key-hint" class="key-hint">
    "The arrows move your hand, and go further with Shift. Hold Space to press."
  </p>
  if studio.key_cursor is some(uv) {
    <div class="key-cursor" style.left="{uv.x * 100}%" style.top="{uv.y * 100}%"></div>
  }
}
