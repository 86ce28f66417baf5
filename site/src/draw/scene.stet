// Draws the whole scene, from the floor up.
import browser
import graphics { Frame }
import shading { Camera2d, Vec2, black, vec2 }
import ../apprentice { Apprentice }
import ../bolt { Bolt }
import ../hand { Hand }
import ../layout { Layout }
import ../pose { Pose }
import ../world { World }
import ./brushes
import ./chart { Chart }
import ./fabric
import ./glass
import ./harness
import ./paper
import ./room
import ./weft
import ./woodwork
import ./yardage { Yardage }

pub fn draw(
  canvas: HTMLCanvasElement,
  edit pieces: Yardage,
  layout: Layout,
  world: World,
  hand: Hand,
  apprentice: Apprentice,
) {
  lying = Bolt(world, layout)
  pieces.update(world.loom.cloth.rows, lying, layout)

  frame = Frame.new(canvas)
  blur = layout.size.x / F32(max(frame.width, frame.height))
  threaded = hand.sketch() else world.setup().threading
  posed = Pose(world)
  rows = Chart(world, layout, posed, threaded)
  frame.render_to_screen(black, (edit pass) => {
    pass.camera = Camera2d { top_left: Vec2.zero(), size: vec2(1, 1) }
    pass.fill(pixel => room.floor_at(layout.to_scene(pixel.uv) - vec2(layout.left(), 0)))
    pieces.draw(edit pass, layout, blur, world.loom.cloth.rows, lying)
    pass.fill_with_alpha(:alpha, pixel => fabric.color_at(rows, layout.to_scene(pixel.uv), blur))
    if hand.marked(world) is some(span) {
      paper.draw(edit pass, layout, blur, world.x_of(span.first), world.x_of(span.end))
    }

    woodwork.draw(edit pass, layout, blur)
    weft.draw(edit pass, layout, blur, world.loom.shuttle, posed, rows)
    harness.draw(edit pass, layout, blur, threaded, posed)
    if apprentice.held_brush(world) is some(his) { brushes.draw(edit pass, layout, blur, his) }
    if hand.held_brush(world) is some(hers) {
      brushes.draw_partners(edit pass, layout, blur, hers, threaded)
      brushes.draw(edit pass, layout, blur, hers)
    }

    if hand.glass_in_view(world, layout) is some(crossing) {
      glass.draw(edit pass, layout, blur, rows, world.middle_of(crossing))
    }

    pass.fill_with_alpha(:multiply, pixel => room.daylight(pixel.uv).opaque())
  })
}
