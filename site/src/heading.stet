// The title, a caption for whatever is under the pointer, and the loom's running figures.
import icons { Icon }
import ./bench
import ./choice_button { Choice }
import ./hand { Part }
import ./help
import ./messages
import ./reasons
import ./shuttle { pass_length, spacing }
import ./sound
import ./studio

table advice(part: Part, is_sampling: Bool) -> Str {
  :shafts | _    => "Drag along the shafts to thread them your own way. That starts a new panel."
  :bolt   | _    => "This is the whole bolt so far. Press on it to look back at an earlier panel."
  _       | true => "A sampler is under way. Its rows are hatched, and you can paint before and after them."
  else           => "Paint on the bare threads. Threads that share a shaft rise together, so your marks are echoed."
}

// The first of these that applies is shown.
live caption = if messages.shown is some(words) {
  words
} else if studio.hand.marked(bench.world) is some(rows) {
  "You've marked {rows.size().with_noun("row", "rows")}. Let go to trace the paint."
} else if studio.hand.is_tracing {
  "Drag along the cloth, from one end of a motif to the other, to trace it."
} else if studio.hand.glass_in_view(bench.world, studio.layout) is some(crossing) {
  reasons.explain(bench.world.loom.cloth, crossing)
} else {
  "{advice(studio.hand.part(bench.world) else :warp, bench.world.is_sampling())}"
}

pub view Heading() {
  rows = bench.world.loom.cloth.rows

  <header class="heading">
    <hgroup>
      <h1>"Paint Ahead of the Loom"</h1>
      <p class="caption">{@caption}</p>
    </hgroup>
    <dl class="figures">
      <Length title="Cloth" millimeters={rows.size * spacing}/>
      <Length
        title="Last pass"
        millimeters={rows.last().map(row => Int(pass_length(row.shed))) else 0}
      />
      <Length title="On the shuttle" millimeters={bench.world.loom.shuttle.remaining}/>
    </dl>
    <div class="choices">
      <Choice
        class="named"
        title="Apprentice"
        tip="He paints while you watch"
        is_chosen={studio.apprentice.is_hired}
        on.click={studio.toggle_apprentice()}
      >
        <Icon name={icons.user_round}/>
        "Apprentice"
      </Choice>
      <Choice
        title="Sound"
        tip="Each shaft has a note"
        is_chosen={sound.is_on}
        on.click={sound.toggle()}
      >
        <Icon name={icons.music}/>
      </Choice>
      <Choice title="How it works" on.click={help.open()}><Icon name={icons.info}/></Choice>
    </div>
  </header>
}

view Length(title: Str, millimeters: Int) {
  <div><dt>{title}</dt><dd>"{millimeters / 1000}.{(millimeters % 1000).zero_pad(3)} m"</dd></div>
}
