// The page, which moves the world on and draws it at each frame.
import browser
import gpu
import graphics
import router
import widgets/tooltips
import ./apprentice { Apprentice }
import ./bench
import ./double_press
import ./draw/scene
import ./draw/yardage { Yardage }
import ./hand { Hand }
import ./heading { Heading }
import ./help { Help }
import ./keyboard { KeyGuide }
import ./sheet { Sheet }
import ./studio
import ./tags { Tags }
import ./toolbar { Toolbar }
import ./tray { Tray }
import ./world { World }

// The page has one world for as long as it's open.
claim never uses World.new except [bench.first_world]

// Only these controls can end a sampler early. Her hand and the apprentice have their own claims.
claim never uses World.stop_sampler except [
  studio.stop_sampler,
  studio.rinse,
  studio.choose_draft,
  studio.choose_shafts,
  studio.choose_limit,
  studio.choose_setup,
  Hand.release,
  Apprentice.work,
]

var screen: HTMLCanvasElement? = none
var has_gpu: Bool? = none

task open_studio {
  studio.open()
  if Window.matches_media("(prefers-reduced-motion: reduce)") { studio.toggle_pause() }
}

task guard_her_work {
  run while studio.has_own_work

  await router.ask_before_leaving("Leave the loom? Your cloth won't be kept.")
}

// A browser may take its GPU away, as after a long sleep, and then have none for a while.
task find_gpu {
  loop {
    @has_gpu = await gpu.start()
    if @has_gpu == true {
      await gpu.lost()
      @has_gpu = none
    }

    await sleep(2s)
  }
}

task play {
  run while @has_gpu == true and @screen is some(canvas)

  // Only this is kept on the GPU, so losing the GPU loses no cloth.
  var pieces = Yardage()
  var last_frame = await Window.next_frame()
  loop {
    now = await Window.next_frame()

    // A hidden tab gets no frames, so the gap is limited.
    seconds = min(now - last_frame, 250.0) / 1000.0
    last_frame = now
    graphics.resize_to_display(canvas)
    studio.resize(canvas.width, canvas.height)
    studio.step(seconds)
    scene.draw(canvas, edit pieces, studio.layout, bench.world, studio.hand, studio.apprentice)
  }
}

view Page() {
  // No control, key or pointer weaves a row.
  claim never uses bench.step

  <main class="dark" on.mount={double_press.listen()} on.keydown={keyboard.run_shortcut(event)}>
    <Heading/>
    <div class="stage">
      <canvas
        id="loom"
        role="application"
        tabindex="0"
        aria-describedby="key-hint"
        class.tracing={studio.hand.is_tracing}
        data-part={studio.hand.part(bench.world)?.name}
        aria-label="A loom seen from above. Paint on its bare threads, and it weaves the paint into cloth."
        on.mount={@screen = element}
        on.pointerdown={studio.press(event)}
        on.pointermove={studio.move(event)}
        on.pointerup={studio.release(event)}
        on.pointercancel={studio.release(event)}
        on.pointerleave={studio.leave(event)}
        on.wheel={studio.scroll(event)}
        on.keydown={keyboard.press(event)}
        on.keyup={keyboard.release(event)}
        on.blur={studio.lose_focus()}
      ></canvas>
      <KeyGuide/>
      if @has_gpu == true { <Tags/> }
      <div class="overlay">
        if @has_gpu == true { <Tray/> }
        if studio.gaze.is_looking_back() {
          <button class="primary return" on.click={studio.return_to_loom()}>
            "Back to the loom"
          </button>
        }
      </div>
      if @has_gpu == false {
        <p class="no-gpu">"This loom needs a browser with WebGPU."</p>
      }
    </div>
    <Toolbar/>
    <Sheet/>
    <Help/>
    <tooltips.Tooltips/>
  </main>
}
