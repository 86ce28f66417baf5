// The tags on the loom's rail, which say how each panel in view was threaded.
import browser
import ./bench
import ./cloth { Setup }
import ./layout { Layout, near_rail_y }
import ./sampler { Label }
import ./span { Span }
import ./studio
import ./threading { thread_count }
import ./wording { Wording, in_usual_order, with_varied_first }
import ./world { World }

// These are in rows. A tag keeps clear of the beam at each end of the view, and of the next tag.
const beam_margin: F32 = 6
const tag_gap: F32 = 1

// A tag is left out unless it has more rows than this to hang along.
const least_room: F32 = 5

// `start` and `length` are percentages of the way along the canvas.
data Place { start: F32, length: F32 }
data Tag { key panel: Int, place: Place }

// Where the tag for some rows goes, if it has room. A sample that's cut short may have only two
// rows, so any room will do for that.
fn place_for(world: World, layout: Layout, rows: Span, is_cut_short: Bool = false) -> Place? {
  from = max(world.x_of(rows.first), layout.left() + beam_margin)
  to = min(world.x_of(rows.end) - tag_gap, layout.right() - beam_margin)
  if to - from <= (if is_cut_short { 0 } else { least_room }) { return none }
  percent = 100 / layout.size.x
  Place { start: (from - layout.left()) * percent, length: (to - from) * percent }
}

fn tags_in_view(world: World, layout: Layout) -> List<Tag> {
  rows = world.loom.cloth.rows
  var tags = List<Tag>()
  var row = max(world.row_at(layout.left()), 0)
  while row < min(rows.size, world.row_at(layout.right())) {
    panel = rows[row].panel
    end = rows.partition_point(woven => woven.panel <= panel)
    is_cut_short = world.labels.get(panel)?.is_cut_short == true
    room = place_for(world, layout, Span { first: row, end }, is_cut_short: is_cut_short)
    if room is some(place) { tags.push(Tag { panel, place }) }
    row = end
  }

  tags
}

// The tag for a sampler's rows that are still to be woven.
fn place_for_sampler(world: World, layout: Layout) -> Place? {
  rows = world.sampler_rows()
  place_for(world, layout, Span { ..rows, first: max(rows.first, world.row_count() + 1) })
}

pub view Tags() {
  // The tags lie over the glass, and would hide the loops round the selvedge thread beside them.
  glass = studio.hand.glass_in_view(bench.world, studio.layout)

  <div
    class="tags"
    class.upright={studio.layout.is_upright}
    class.faint={glass?.thread == thread_count}
  >
    for tag in tags_in_view(bench.world, studio.layout) {
      setup = bench.world.loom.cloth.panels[tag.panel]
      if bench.world.labels.get(tag.panel) is some(label) {
        <SampleTag place={tag.place} label={label} setup={setup}/>
      } else {
        <Hung place={tag.place} class="tag">"{tag.panel + 1}. " <Wording setup={setup}/></Hung>
      }
    }
    if place_for_sampler(bench.world, studio.layout) is some(place) {
      <Hung place={place} class="tag coming">"Sampler"</Hung>
    }
  </div>
}

view Hung(place: Place, children: view(), ...span) {
  rail = (near_rail_y - studio.layout.corner.y) / studio.layout.size.y * 100

  <span
    style.inset-inline-start="{place.start}%"
    style.max-inline-size="{place.length}%"
    style.inset-block-start="{rail}%"
    ...
  >
    children()
  </span>
}

// Whether the words fit depends on the screen and the font. So a gauge, which isn't seen, has the
// same room as the tag and always holds them in their usual order.
view SampleTag(place: Place, label: Label, setup: Setup) {
  var has_room = true

  fn watch(gauge: HTMLElement) {
    ResizeObserver(_ => @has_room = holds_its_words(gauge)).observe(gauge)
  }

  name = "{label.number} of {label.out_of}{if label.is_cut_short { ", cut short" } else { "" }}: "
  words = if @has_room { in_usual_order(setup) } else { with_varied_first(setup, label.varied) }

  <Hung place={place} class="tag sample" class.cut-short={label.is_cut_short}>
    <span class="lead">"{name}{words[0]},"</span>
    " {words[1]}, {words[2]}"
  </Hung>
  <Hung
    place={place}
    class="gauge sample"
    class.cut-short={label.is_cut_short}
    data-words={name + in_usual_order(setup).join(", ")}
    on.mount={watch(element)}
  ></Hung>
}

// A tall font may stick out by a pixel or two, but a line that's cut off takes at least twelve.
const half_a_line_in_pixels = 6

fn holds_its_words(box: HTMLElement) -> Bool {
  overflow = max(box.scroll_width - box.client_width, box.scroll_height - box.client_height)
  overflow < half_a_line_in_pixels
}
