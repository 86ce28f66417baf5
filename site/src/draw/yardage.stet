// Draws the whole bolt, at one pixel of a texture for each crossing.
import gpu
import graphics { RenderPass, Sampler, Texture }
import shading { Rgb, Rgba, Vec2, abs, vec2 }
import ../bolt { Bolt, half_width, middle_y }
import ../cloth { Row }
import ../dyes { Yarn }
import ../layout { Layout }
import ../threading { Thread, thread_count }
import ./palette
import ./shapes { box_distance, coverage }
import ./woodwork { Timber, brass, maple }

const rows_a_piece = 128

// A piece is made again as the rows in it are woven, and once more for the row after its last.
// After that it's kept, since woven rows never change.
data Piece { first_row: Size, texture: Texture, rows_seen: Int }

pub type Yardage { pieces: Map<Int, Piece> = Map() }
  // Each piece is made from the rows that belong in its place.
  claim every number, piece in @pieces { piece.first_row == number * rows_a_piece }

pub fn Yardage.new() -> Yardage { Yardage {} }

// Makes the pieces that lie flat, and drops the rest.
pub fn Yardage.update(edit self, rows: [Row], lying: Bolt, layout: Layout) {
  claim every number, piece in @pieces { piece.rows_seen == rows_needed(rows.size, number) }
  claim before Piece.new(from, _) { from == rows }

  first = lying.first.to_int_clamped(0, rows.size - 1) / rows_a_piece
  last = lying.row_at(layout.right()).to_int_clamped(0, rows.size - 1) / rows_a_piece
  @pieces.retain((number, _) => first <= number <= last)
  for number in first..last + 1 {
    invariant every kept, piece in @pieces {
      number <= kept <= last or piece.rows_seen == rows_needed(rows.size, kept)
    }

    if @pieces.get(number)?.rows_seen != rows_needed(rows.size, number) {
      @pieces[number] = Piece(rows, number * rows_a_piece)
    }
  }
}

// How many of the cloth's rows it takes to make a piece.
fn rows_needed(woven: Size, piece: Int) -> Int { min(woven, (piece + 1) * rows_a_piece + 1) }

// A piece that's kept is never out of date: it would come out the same if it were made again.
pub proof fn kept_piece_is_current(
  earlier: [Row],
  now: [Row],
  piece: u32,
  at: Size,
  thread: Thread,
) {
  require now.starts_with(earlier)
  require rows_needed(now.size, piece) == rows_needed(earlier.size, piece)
  require at < now.size and at / rows_a_piece == piece

  claim at < earlier.size and pixel_for(now, at, thread) == pixel_for(earlier, at, thread)
}

const warp_pixels =
  List.filled_by(8, code => (palette.warp_color(u32(code)) * 0.85).opaque().to_packed())

const weft_pixels = Yarn.all.map(yarn => palette.weft_color(yarn).opaque().to_packed())

// From this far away, only the warp's floats show, and its specks are lost in the weft.
spec fn pixel_for(rows: [Row], at: Int, thread: Thread) -> u32 {
  require 0 <= at < rows.size

  was_up = at > 0 and rows[at - 1].shed[thread]
  stays_up = at + 1 < rows.size and rows[at + 1].shed[thread]
  if rows[at].shed[thread] and (was_up or stays_up) {
    warp_pixels[palette.code_of(rows[at].paint[thread])]
  } else {
    weft_pixels[Int(rows[at].yarn)]
  }
}

fn Piece.new(rows: [Row], first_row: Size) -> Piece {
  claim any graphics.create_texture(pixels, width, _) returned made {
    identical(result.texture, made)
      and width == thread_count
      and pixels == pixels_of(rows, result.first_row)
  }

  texture =
    graphics.create_texture(pixels_of(rows, first_row), thread_count, Sampler { repeats: false })
  Piece { first_row, texture, rows_seen: rows_needed(rows.size, first_row / rows_a_piece) }
}

fn pixels_of(rows: [Row], first: Size) -> List<u32> {
  require first <= rows.size
  spec count = min(rows_a_piece, rows.size - first)
  claim result.size == count * thread_count
  claim every line in 0..count {
    every thread in 0..thread_count {
      result[line * thread_count + thread] == pixel_for(rows, first + line, thread)
    }
  }

  var pixels = List<u32>()
  for at in first..min(first + rows_a_piece, rows.size) {
    (before, row, after) = (rows.get(at - 1), rows[at], rows.get(at + 1))
    for thread, is_up in row.shed {
      floats = is_up and (raises(before, thread) or raises(after, thread))
      pixels.push(
        if floats {
          warp_pixels[palette.code_of(row.paint[thread])]
        } else {
          weft_pixels[Int(row.yarn)]
        }
      )
    }
  }

  pixels
}

fn raises(row: read Row?, thread: Int) -> Bool { row is some(woven) and woven.shed[thread] }

pub fn Yardage.draw(
  self,
  edit pass: RenderPass,
  layout: Layout,
  blur: F32,
  rows: [Row],
  lying: Bolt,
) {
  outer = palette.weft_color(rows[lying.first.to_int_clamped(0, rows.size - 1)].yarn)
  woodwork.draw_timbers(edit pass, layout, blur, [backing(lying)])
  for _, piece in @pieces {
    draw_piece(edit pass, layout, lying, F32(piece.first_row), piece.texture)
  }

  woodwork.draw_timbers(edit pass, layout, blur, roll(lying, outer))
  draw_bracket(edit pass, layout, blur, lying)
}

fn draw_piece(edit pass: RenderPass, layout: Layout, lying: Bolt, first: F32, texture: Texture) {
  count = F32(texture.height)
  pass.draw_quads(
    gpu.Buffer.of([vec2(lying.x_of(first + count / 2), middle_y)]),
    :alpha,
    center => layout.quad(center, vec2(count * bolt.scale / 2 + 0.02, half_width)),
    (pixel, _) => {
      row = first + pixel.uv.x * count
      color = pixel.sample(texture, vec2(pixel.uv.y, pixel.uv.x)).rgb()
      color.with_alpha(if lying.first <= row <= lying.end { 1 } else { 0 })
    },
  )
}

// This casts the bolt's shadow, and sticks out at the end as its unwoven warp.
fn backing(lying: Bolt) -> Timber {
  reach = (lying.x_of(lying.end) + 2.5 - lying.left) / 2
  Timber {
    center: vec2(lying.left + reach, middle_y),
    reach: vec2(reach, half_width - 0.3),
    color: palette.linen * 0.7,
    bevel: 0.1,
    height: 1,
  }
}

fn roll(lying: Bolt, color: Rgb) -> [Timber; 2] {
  (center, radius) = (vec2(lying.left, middle_y), lying.roll_radius())
  [
    Timber { center, reach: vec2(0.9, half_width + 2), color: maple, bevel: 0.9, height: 0.8 },
    Timber {
      center,
      reach: vec2(radius, half_width + 0.3),
      color: color * 1.5,
      bevel: min(radius, 2),
      height: radius * 0.5,
    },
  ]
}

// A brass frame marks the part of the bolt that's shown large.
fn draw_bracket(edit pass: RenderPass, layout: Layout, blur: F32, lying: Bolt) {
  from = lying.x_of(max(lying.end + layout.left(), 0))
  to = lying.x_of(lying.end + min(layout.right(), 0))
  reach = vec2((to - from) / 2, half_width + 0.7)
  pass.draw_quads(
    gpu.Buffer.of([vec2((from + to) / 2, middle_y)]),
    :alpha,
    center => layout.quad(center, reach + 1),
    (pixel, center) => {
      distance = box_distance(layout.to_scene(pixel.position_2d()) - center, reach, 0.8)
      brass.with_alpha(coverage(abs(distance) - 0.16, blur))
    },
  )
}
