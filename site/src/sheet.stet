// The sheet, which sets the latest sampler's finished samples beside its tracing.
import widgets/dialog
import ./bench
import ./easel { Easel }
import ./findings { Findings }
import ./miniature
import ./sampler { Sample, Sampler }
import ./studio
import ./wording { Wording }

var is_open = false

pub fn open() { @is_open = true }

pub view Sheet() {
  if not @is_open { return }

  latest = bench.world.sampler else return
  samples = bench.world.finished_samples()

  <dialog.Dialog
    class="comparison"
    class.upright={studio.layout.is_upright}
    aria-label="The sampler's sheet"
    on.close={@is_open = false}
  >
    <header>
      <h2 tabindex="-1" autofocus>"{samples.size} of {latest.setups.size} samples finished"</h2>
      <button on.click={@is_open = false}>"Close"</button>
    </header>
    <Original latest={latest}/>
    if samples.is_empty() {
      <p>"A sample is shown here once its hem has been woven."</p>
    } else {
      <ol>
        for k, sample in samples key sample.rows.first { <Card number={k + 1} sample={sample}/> }
      </ol>
    }
  </dialog.Dialog>
}

view Original(latest: Sampler) {
  var lines = miniature.of_paint(latest.tracing.rows)

  <figure>
    <Easel lines={@lines} label="The sampler's tracing"/>
    <figcaption>"Tracing"</figcaption>
  </figure>
}

view Card(number: Int, sample: Sample) {
  // Woven rows never change, so this is worked out only once.
  var found = Findings.of(bench.world.loom.cloth, sample)

  fn look() {
    @is_open = false
    studio.look_at(sample.rows)
  }

  fn use_this() {
    @is_open = false
    studio.choose_setup(sample.setup)
  }

  <li>
    <Easel lines={@found.picture} label="Sample {number}"/>
    <h3>"{number}. " <Wording setup={sample.setup}/></h3>
    <dl>
      <div><dt>"Paint shown"</dt><dd>{share(@found.paint_shown)}</dd></div>
      <div><dt>"Bare raised"</dt><dd>{share(@found.bare_raised)}</dd></div>
      <div><dt>"Lifts"</dt><dd>"{@found.lifts}"</dd></div>
    </dl>
    if @found.is_plain_weave_only() {
      <p>"Only plain weave fits, so the loom can't follow your picture."</p>
    }
    <footer>
      <button aria-label="Look at sample {number}" on.click={look()}>"Look"</button>
      <button aria-label="Use this, from sample {number}" on.click={use_this()}>"Use this"</button>
    </footer>
  </li>
}

fn share(percent: Int?) -> Text { "{percent else return "–"}%" }
