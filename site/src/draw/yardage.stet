// Draws the whole bolt, at one pixel of a texture for each crossing.
import gpu
import graphics { RenderPass, Sampler, Texture }
import shading { Rgb, Rgba, Vec2, abs, vec2 }
import ../bolt { Bolt, half_width, middle_y }
import ../cloth { Row }
import ../dyes { Yarn }
import ../layout { Layout }
import ../threading { thread_count }
import ./palette
import ./shapes { box_distance, coverage }
import ./woodwork { Timber, brass, maple }

const rows_a_piece = 128

// A piece is made again as the rows in it are woven, and once more for the row after its last.
// After that it's kept, since woven rows never change.
data Piece { texture: Texture, rows_seen: Int }

pub type Yardage { pieces: Map<Int, Piece> = Map() }

pub fn Yardage.new() -> Yardage { Yardage {} }

// Makes the pieces that lie flat, and drops the rest.
pub fn Yardage.update(edit self, rows: [Row], lying: Bolt, layout: Layout) {
  first = lying.first.to_int_clamped(0, rows.size - 1) / rows_a_piece
  last = lying.row_at(layout.right()).to_int_clamped(0, rows.size - 1) / rows_a_piece
  @pieces.retain((number, _) => first <= number <= last)
  for number in first..=last {
    rows_seen = min(rows.size, (number + 1) * rows_a_piece + 1)
    if @pieces.get(number)?.rows_seen != rows_seen {
      @pieces[number] = Piece { texture: picture_of(rows, number * rows_a_piece), rows_seen }
    }
  }
}

const warp_pixels =
  List.filled_by(8, code => (palette.warp_color(u32(code)) * 0.85).opaque().to_packed())

const weft_pixels = Yarn.all.map(yarn => palette.weft_color(yarn).opaque().to_packed())

// From this far away, only the floats show.
fn picture_of(rows: [Row], first: Int) -> Texture {
  var pixels = List<u32>()
  for at in first..min(first + rows_a_piece, rows.size) {
    (before, row, after) = (rows.get(at - 1), rows[at], rows.get(at + 1))
    for thread, is_up in row.shed {
      floats = is_up and (raises(before, thread) or raises(after, thread))
      pixels.push(
        if floats {
          warp_pixels[palette.code_of(row.paint[thread])]
        } else {
          weft_pixels[Int(row.yarn)]
        }
      )
    }
  }

  graphics.create_texture(pixels, thread_count, Sampler { repeats: false })
}

fn raises(row: read Row?, thread: Int) -> Bool { row is some(woven) and woven.shed[thread] }

pub fn Yardage.draw(
  self,
  edit pass: RenderPass,
  layout: Layout,
  blur: F32,
  rows: [Row],
  lying: Bolt,
) {
  outer = palette.weft_color(rows[lying.first.to_int_clamped(0, rows.size - 1)].yarn)
  woodwork.draw_timbers(edit pass, layout, blur, [backing(lying)])
  for number, piece in @pieces {
    draw_piece(edit pass, layout, lying, F32(number * rows_a_piece), piece.texture)
  }

  woodwork.draw_timbers(edit pass, layout, blur, roll(lying, outer))
  draw_bracket(edit pass, layout, blur, lying)
}

fn draw_piece(edit pass: RenderPass, layout: Layout, lying: Bolt, first: F32, texture: Texture) {
  count = F32(texture.height)
  pass.draw_quads(
    gpu.Buffer.of([vec2(lying.x_of(first + count / 2), middle_y)]),
    :alpha,
    center => layout.quad(center, vec2(count * bolt.scale / 2 + 0.02, half_width)),
    (pixel, _) => {
      row = first + pixel.uv.x * count
      color = pixel.sample(texture, vec2(pixel.uv.y, pixel.uv.x)).rgb()
      color.with_alpha(if lying.first <= row <= lying.end { 1 } else { 0 })
    },
  )
}

// This casts the bolt's shadow, and sticks out at the end as its unwoven warp.
fn backing(lying: Bolt) -> Timber {
  reach = (lying.x_of(lying.end) + 2.5 - lying.left) / 2
  Timber {
    center: vec2(lying.left + reach, middle_y),
    reach: vec2(reach, half_width - 0.3),
    color: palette.linen * 0.7,
    bevel: 0.1,
    height: 1,
  }
}

fn roll(lying: Bolt, color: Rgb) -> [Timber; 2] {
  (center, radius) = (vec2(lying.left, middle_y), lying.roll_radius())
  [
    Timber { center, reach: vec2(0.9, half_width + 2), color: maple, bevel: 0.9, height: 0.8 },
    Timber {
      center,
      reach: vec2(radius, half_width + 0.3),
      color: color * 1.5,
      bevel: min(radius, 2),
      height: radius * 0.5,
    },
  ]
}

// A brass frame marks the part of the bolt that's shown large.
fn draw_bracket(edit pass: RenderPass, layout: Layout, blur: F32, lying: Bolt) {
  from = lying.x_of(max(lying.end + layout.left(), 0))
  to = lying.x_of(lying.end + min(layout.right(), 0))
  reach = vec2((to - from) / 2, half_width + 0.7)
  pass.draw_quads(
    gpu.Buffer.of([vec2((from + to) / 2, middle_y)]),
    :alpha,
    center => layout.quad(center, reach + 1),
    (pixel, center) => {
      distance = box_distance(layout.to_scene(pixel.position_2d()) - center, reach, 0.8)
      brass.with_alpha(coverage(abs(distance) - 0.16, blur))
    },
  )
}
