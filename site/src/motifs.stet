// The pictures that the apprentice knows. In each, x runs along the warp from 0 to `motif_length`,
// and y is measured from its middle.
import math { tau }
import shading { Vec2, direction, sin, vec2 }

pub const motif_length = 38

// A figure reaches this far to each side.
pub const figure_reach: F32 = 13

// A figure is about as wide as one repeat, so the loom copies it. A flourish runs across several,
// so the loom folds it into something new.
pub table Motif | is_figure: Bool {
  fish          | true
  butterfly     | true
  flower        | true
  fern          | true
  eye           | true
  swallow       | true
  star          | true
  wave          | false
  arch          | false
  spiral        | false
  raindrops     | false
}

// An accent is painted in a second color.
pub data Stroke { points: List<Vec2>, radius: F32, is_accent: Bool = false }

pub fn Motif.strokes(self) -> List<Stroke> {
  match self {
    :fish => paired(curve([(2, 0), (8, 9), (18, 10), (27, 0), (35, -9)], 2.1))
      + paired(accent(line([(13, 0), (16, 4)], 2)))
      + [line([(35, -9), (33, 0), (35, 9)], 1.8)]
    :butterfly => paired(line([(15, 5), (11, 8)], 4.8))
      + paired(accent(line([(25, 5), (28, 6.5)], 3.6)))
      + [accent(line([(5, 0), (34, 0)], 1.2))]
    :flower => List.filled_by(
      6,
      k => dot(vec2(19, 0) + direction(F32(k) * tau / 6) * vec2(13, 11), 3.7),
    ) + [accent(dot(vec2(19, 0), 4))]
    :fern => [accent(line([(2, 0), (36, 0)], 1.3))]
      + paired(curve([(13, 0), (11, 5), (5, 7)], 1.9))
      + paired(curve([(23, 0), (21, 7), (14, 10)], 1.9))
      + paired(curve([(33, 0), (31, 9), (24, 12)], 1.9))
    :eye =>
      paired(curve([(2, 0), (12, 11), (26, 11), (36, 0)], 2.1)) + [accent(dot(vec2(19, 0), 4.6))]
    :swallow => paired(curve([(11, 0), (12, 8), (23, 12)], 2.6))
      + [accent(line([(5, 0), (24, 0)], 3))]
      + paired(accent(line([(24, 0), (35, 7)], 1.8)))
    :star => paired(line([(2, 0), (19, 12), (36, 0)], 2))
      + paired(accent(line([(14, 0), (19, 3), (24, 0)], 2)))
    :wave => [traced(t => vec2(2 + t * 34, sin(t * tau) * 21), 2.3)]
    :arch => [
      traced(t => vec2(35 - sin(t * tau / 2) * 32, t * 44 - 30), 2.2),
      accent(dot(vec2(27, -8), 4)),
    ]
    :spiral => [traced(t => vec2(19, 4) + direction(t * 10) * (2 + t * 16), 1.9)]
    :raindrops => List.filled_by(5, k => raindrop(k))
  }
}

fn raindrop(number: Int) -> Stroke {
  drop = dot(vec2(4 + F32(number) * 7.5, sin(F32(number) * 2.3 + 1) * 38), 3.6)
  if number % 2 == 0 { drop } else { accent(drop) }
}

fn dot(at: Vec2, radius: F32) -> Stroke { Stroke { points: [at, at], radius } }

fn line(corners: [(F32, F32)], radius: F32) -> Stroke {
  Stroke { points: corners.map(((x, y)) => vec2(x, y)), radius }
}

fn curve(corners: [(F32, F32)], radius: F32) -> Stroke {
  Stroke { points: cut_corners(cut_corners(line(corners, radius).points)), radius }
}

fn cut_corners(points: [Vec2]) -> List<Vec2> {
  var cut: List<Vec2> = [points[0]]
  for k in 1..points.size - 1 {
    cut.extend([points[k].mix(points[k - 1], 0.25), points[k].mix(points[k + 1], 0.25)])
  }

  cut + [points[points.size - 1]]
}

// Follows `place` from 0.0 to 1.0.
fn traced(place: fn(F32) -> Vec2, radius: F32) -> Stroke {
  Stroke { points: List.filled_by(41, k => place(F32(k) / 40)), radius }
}

fn accent(stroke: Stroke) -> Stroke { Stroke { ..stroke, is_accent: true } }

// A stroke and its mirror image.
fn paired(stroke: Stroke) -> List<Stroke> {
  [stroke, Stroke { ..stroke, points: stroke.points.map(point => point * vec2(1, -1)) }]
}

test "every motif stays within its length" {
  for stroke in Motif.all[each(0..Motif.all.size)].strokes() {
    expect stroke.points.all(point => 0 <= point.x <= motif_length)
  }
}
