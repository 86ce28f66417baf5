// The controls for tracing a motif and weaving a sampler of it, which lie on the loom's far rail.
import icons { Icon }
import widgets/menus
import ./bench
import ./choice_button { Choice }
import ./easel { Easel }
import ./miniature
import ./sampler { Variable }
import ./sheet
import ./studio
import ./tracing { Tracing }

pub view Tray() {
  <div class="tray" class.upright={studio.layout.is_upright} role="group" aria-label="Samplers">
    <Choice
      class="named"
      title="Trace"
      tip="Drag along the cloth to copy a motif"
      is_chosen={studio.hand.is_tracing}
      on.click={studio.toggle_trace()}
    >
      <Icon name={icons.square_dashed}/>
      "Trace"
    </Choice>
    if studio.tracing is some(traced) { <Planner traced={traced}/> }
    if bench.world.sampler is not none {
      <Choice class="named" title="Sheet" tip="Compare the samples" on.click={sheet.open()}>
        <Icon name={icons.layout_grid}/>
        "Sheet"
      </Choice>
    }
    if bench.world.is_sampling() {
      <Choice class="named" title="Stop" tip="End the sampler" on.click={studio.stop_sampler()}>
        <Icon name={icons.circle_stop}/>
        "Stop"
      </Choice>
    }
  </div>
}

view Planner(traced: Tracing) {
  live lines = miniature.of_paint(traced.rows)

  <menus.Popover
    class="plain choice traced"
    aria-label="Sampler"
    popup_label="Your tracing"
    popup_class="planner"
  >
    view label() {
      <Easel lines={@lines} label="Your tracing, small"/>
      "Sampler"
    }
    <figure>
      <Easel lines={@lines} label="Your tracing"/>
      <figcaption>{traced.summary()}</figcaption>
    </figure>
    if bench.world.is_sampling() {
      <p>"A sampler is under way. Let it end or stop it, and you can weave another."</p>
    } else {
      <fieldset>
        <legend>"Weave a sampler that varies the"</legend>
        for varied in Variable.all {
          <button on.click={start(varied)}>{varied.title}</button>
        }
      </fieldset>
    }
  </menus.Popover>
}

fn start(varied: Variable) {
  menus.close_popover()
  studio.start_sampler(varied)
}
