// The tags on the loom's rail, which say how each panel in view was threaded.
import ./bench
import ./cloth { Setup }
import ./drafts { Draft }
import ./layout { Layout, warp_width }
import ./studio
import ./threading { thread_count }
import ./world { World }

// `start` and `length` are percentages of the way along the canvas.
data Tag { key panel: Int, start: F32, length: F32 }

fn tags_in_view(world: World, layout: Layout) -> List<Tag> {
  rows = world.loom.cloth.rows
  var tags = List<Tag>()
  var row = max(world.row_at(layout.left()), 0)
  while row < min(rows.size, world.row_at(layout.right())) {
    panel = rows[row].panel
    end = rows.partition_point(woven => woven.panel <= panel)
    from = max(world.x_of(row), layout.left() + 6)
    to = min(world.x_of(end) - 1, layout.right() - 6)
    percent = 100 / layout.size.x
    if to - from > 5 {
      tags.push(Tag {
        panel,
        start: (from - layout.left()) * percent,
        length: (to - from) * percent,
      })
    }

    row = end
  }

  tags
}

pub view Tags() {
  rail = (warp_width + 6.5 - studio.layout.corner.y) / studio.layout.size.y * 100

  // The tags lie over the glass, and would hide the loops round the selvedge thread beside them.
  glass = studio.hand.glass_in_view(bench.world, studio.layout)

  <div
    class="tags"
    class.upright={studio.layout.is_upright}
    class.faint={glass?.thread == thread_count}
  >
    for tag in tags_in_view(bench.world, studio.layout) {
      <span
        class="tag"
        style.inset-inline-start="{tag.start}%"
        style.max-inline-size="{tag.length}%"
        style.inset-block-start="{rail}%"
      >
        <Wording number={tag.panel + 1} setup={bench.world.loom.cloth.panels[tag.panel]}/>
      </span>
    }
  </div>
}

view Wording(number: Int, setup: Setup) {
  title = Draft.of(setup.threading)?.title else "By hand"

  "{number}. {title}, {setup.threading.shaft_count} shafts, floats to {setup.limit}"
}
