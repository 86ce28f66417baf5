// The controls for tracing a motif and weaving a sampler of it, which lie on the loom's far rail.
import icons { Icon }
import ./studio
import ./toolbar { Choice }

pub view Tray() {
  <div class="tray" class.upright={studio.layout.is_upright} role="group" aria-label="Samplers">
    <Choice
      class="named"
      title="Trace"
      tip="Drag along the cloth to copy a motif"
      is_chosen={studio.hand.is_tracing}
      on.click={toggle_trace()}
    >
      <Icon name={icons.square_dashed}/>
      "Trace"
    </Choice>
  </div>
}

// The keys only move her hand while the loom has the focus.
pub fn toggle_trace() {
  studio.toggle_trace()
  if studio.hand.is_tracing { Window.focus("loom") }
}
