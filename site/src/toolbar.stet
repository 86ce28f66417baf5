// The controls for the brush and the loom.
import icons { Icon }
import ./bench
import ./choice_button { Choice }
import ./cloth { longest_limit }
import ./drafts { Draft }
import ./dyes { Dye, Yarn }
import ./studio
import ./threading { shaft_counts }
import ./wording
import ./world { Tempo }

table BrushSize | title: Str     | radius: F32 {
  fine          | "Fine brush"   | 1.4
  medium        | "Medium brush" | 2.6
  broad         | "Broad brush"  | 5
}

pub view Toolbar() {
  <div class="toolbar">
    <Paints/>
    <Brushes/>
    <Wefts/>
    <Threadings/>
    <Floats/>
    <Tempos/>
  </div>
}

view Paints() {
  <Group title="Paint">
    for dye in Dye.all {
      <Choice
        title={dye.title}
        is_chosen={studio.hand.brush.dye == dye}
        on.click={studio.choose_dye(dye)}
      >
        <Swatch hex={dye.hex}/>
      </Choice>
    }
    <Choice
      title="Wash paint off"
      is_chosen={studio.hand.brush.dye is none}
      on.click={studio.choose_dye(none)}
    >
      <Icon name={icons.eraser}/>
    </Choice>
    <Choice title="Rinse the whole warp" on.click={studio.rinse()}>
      <Icon name={icons.droplets}/>
    </Choice>
    // This isn't `disabled`, or it would lose the focus when she has used it up.
    <Choice
      title="Undo"
      tip="Take back your last stroke or rinse"
      aria-disabled={not studio.can_undo}
      on.click={studio.undo()}
    >
      <Icon name={icons.undo_2}/>
    </Choice>
  </Group>
}

view Brushes() {
  <Group title="Brush">
    for size in BrushSize.all {
      <Choice
        title={size.title}
        is_chosen={studio.hand.brush.radius == size.radius}
        on.click={studio.choose_brush(size.radius)}
      >
        <Swatch hex={0xf3e6c8} radius={F64(size.radius) * 1.6}/>
      </Choice>
    }
  </Group>
}

view Wefts() {
  <Group title="Weft">
    for yarn in Yarn.all {
      <Choice
        title={yarn.title}
        is_chosen={bench.world.yarn == yarn}
        on.click={studio.choose_yarn(yarn)}
      >
        <Swatch hex={yarn.hex}/>
      </Choice>
    }
  </Group>
}

view Threadings() {
  <Group title="Threading: {wording.threading_name(studio.draft)}">
    for draft in Draft.all {
      <Choice
        title={draft.title}
        tip={draft.effect}
        is_chosen={studio.draft == draft}
        on.click={studio.choose_draft(draft)}
      >
        <Thumbnail draft={draft}/>
      </Choice>
    }
  </Group>
  <Group title="Shafts">
    for count in shaft_counts {
      <Choice
        title="{count} shafts"
        is_chosen={studio.setup.threading.shaft_count == count}
        on.click={studio.choose_shafts(count)}
      >
        "{count}"
      </Choice>
    }
  </Group>
}

view Floats() {
  <Group title="Longest float: {studio.setup.limit}">
    <input
      type="range"
      aria-label="Longest float"
      data-tip="The most crossings that a thread may skip"
      min="2"
      max={longest_limit}
      value={studio.setup.limit}
      on.change={studio.choose_limit(value)}
    />
  </Group>
}

view Tempos() {
  <Group title="Tempo">
    <Choice title="Pause" is_chosen={bench.world.is_paused} on.click={studio.toggle_pause()}>
      <Icon name={icons.pause}/>
    </Choice>
    for tempo in Tempo.all {
      is_chosen = bench.world.tempo == tempo and not bench.world.is_paused
      <Choice title={tempo.title} is_chosen={is_chosen} on.click={studio.choose_tempo(tempo)}>
        match tempo {
          :slow => <Icon name={icons.snail}/>
          :steady => <Icon name={icons.play}/>
          :brisk => <Icon name={icons.rabbit}/>
        }
      </Choice>
    }
  </Group>
}

view Group(title: Str, children: view()) {
  <fieldset>
    <legend>{title}</legend>
    <div class="choices">children()</div>
  </fieldset>
}

view Swatch(hex: u32, radius: F64 = 10.0) {
  <svg class="picture" viewBox="-11 -11 22 22" aria-hidden="true">
    <circle r={radius} fill="rgb({hex >> 16} {(hex >> 8) & 255} {hex & 255})" stroke="#fff5"/>
  </svg>
}

// Half of a draft's eyes, as they lie on the shafts.
view Thumbnail(draft: Draft) {
  <svg class="picture" viewBox="0 0 48 48" aria-hidden="true">
    for thread, shaft in draft.threading(8).shafts[48..] key thread {
      <rect x={shaft * 6} y={thread} width="6" height="2.4" fill="currentColor"/>
    }
  </svg>
}
