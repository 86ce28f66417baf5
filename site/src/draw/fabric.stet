// The threads themselves: woven cloth behind the fell, and bare warp ahead of it.
import math { tau }
import shading {
  Rgb, Rgba, Vec2, abs, floor, fract, mix, modulo, noise, rgb, saturate, sign, sin, smoothstep,
  vec2,
}
import ../layout { warp_width }
import ./chart { Chart, grain_period }
import ./palette
import ./shapes { box_distance, coverage, over, roundness }

// A selvedge thread is a stout cord.
pub const cord_radius: F32 = 0.44

// The color at a place in the scene, where a pixel is `blur` wide.
pub fn color_at(chart: Chart, at: Vec2, blur: F32) -> Rgba {
  on_chart = vec2(at.x - chart.left, at.y)
  threads = if chart.is_woven(floor(on_chart.x)) {
    cloth(chart, on_chart, blur)
  } else {
    bare_warp(chart, on_chart, blur)
  }

  if distance_to_edge(at.y) < -blur { threads } else { selvedge(chart, threads, on_chart, blur) }
}

fn bare_warp(chart: Chart, at: Vec2, blur: F32) -> Rgba {
  (line, thread) = (floor(at.x), floor(at.y))
  paint = chart.paint(line, thread)
  along = at.x + chart.grain

  // Wet paint swells a thread. A haze of loose fibers softens the gaps, which would dazzle.
  radius: F32 = if paint == palette.bare { 0.3 } else { 0.42 }
  across = fract(at.y) - 0.5
  core = coverage(abs(across) - radius, blur * 1.5)
  light = rgb(0.62, 0.52, 0.4).mix(rgb(0.88, 0.85, 0.8), core) * fiber(along, across, thread, blur)

  // The haze stops short of the selvedge threads, so that they stand apart.
  cover = mix(0.55, 1, core) * coverage(distance_to_edge(at.y) + 0.25, blur)

  // A faint blush shows where paint may be echoed.
  blush = palette.linen.mix(palette.warp_color(chart.echo(line, thread)), 0.27)
  ground = if chart.is_samplers(line) { hatched(along, at.y, blur) } else { blush }
  color = if paint == palette.bare { ground } else { palette.warp_color(paint) }
  (color * light).with_alpha(cover)
}

// The lines are four rows apart, so they join up where the grain wraps round.
fn hatched(along: F32, across: F32, blur: F32) -> Rgb {
  from_line = abs(modulo(along + across, 4) - 2) - 0.6
  palette.hatching * mix(1, 0.62, coverage(from_line, blur * 1.5))
}

fn cloth(chart: Chart, at: Vec2, blur: F32) -> Rgba {
  // A float spreads a little way over the thread next to it.
  thread = floor(at.y)
  neighbor = thread + sign(fract(at.y) - 0.5)
  beneath = lay_warp(chart, weft(chart, at, blur), at, neighbor, blur)
  lay_warp(chart, beneath, at, thread, blur).with_alpha(coverage(distance_to_edge(at.y), blur))
}

// Adds the nearer selvedge thread to `threads`, and the weft that goes round it.
fn selvedge(chart: Chart, threads: Rgba, at: Vec2, blur: F32) -> Rgba {
  (line, beyond) = (floor(at.x), distance_to_edge(at.y))
  thread: F32 = if at.y < warp_width / 2 { -1 } else { warp_width }
  across = at.y - thread - 0.5
  ridge = roundness(across / (cord_radius + blur))
  light = (0.2 + ridge * ridge * 0.8) * fiber(at.x + chart.grain, across, thread, blur)
  cord = (palette.cord * light).with_alpha(coverage(abs(across) - cord_radius, blur))
  if not chart.is_woven(line) { return over(cord, threads) }

  // Each row has its own half of a loop, so weaving the next one changes nothing in it.
  goes_out = chart.turns_round(line, thread)
  from_middle = vec2(if goes_out { 1 - fract(at.x) } else { fract(at.x) }, max(beyond - 1.05, 0))
  off_center = from_middle.length() - 0.5

  // As it leaves the cloth, the weft thins and catches more light.
  freed = smoothstep(0, 1, beyond)
  radius = mix(0.48, 0.34, freed)
  yarn =
    chart.weft(line) * ((0.3 + roundness(off_center / (radius + blur * 0.35))) * (1 + freed * 1.5))
  half_loop = yarn.with_alpha(coverage(max(abs(off_center) - radius, -beyond - blur / 2), blur))
  over(if goes_out { over(cord, half_loop) } else { over(half_loop, cord) }, threads)
}

fn distance_to_edge(y: F32) -> F32 { abs(y - warp_width / 2) - warp_width / 2 }

fn weft(chart: Chart, at: Vec2, blur: F32) -> Rgb {
  (line, across) = (floor(at.x), fract(at.x) - 0.5)
  ridge = roundness((across + 0.06) / (0.52 + blur * 0.35))
  strand = modulo(line + chart.grain, grain_period)
  chart.weft(line) * (0.2 + ridge * ridge * 0.95) * fiber(at.y, across, strand, blur)
}

// Lays one warp thread over `under`, if it's raised here. A float lies plump on the surface, while
// a thread that's up for a single row is pulled down between the rows on each side, as in satin.
fn lay_warp(chart: Chart, under: Rgb, at: Vec2, thread: F32, blur: F32) -> Rgb {
  line = floor(at.x)
  if chart.raised(line, thread) == 0 { return under }
  (before, after) = (chart.raised(line - 1, thread), chart.raised(line + 1, thread))
  floats = max(before, after)

  offset = at - vec2(line + 0.5 + (after - before) * 0.5, thread + 0.5)
  reach = vec2(0.42, 0.22).mix(vec2(0.5 + (before + after) * 0.5, 0.58), floats)
  distance = box_distance(offset, reach, reach.y)
  dive = smoothstep(0, 0.9, reach.x - abs(offset.x))
  ridge = roundness((offset.y + 0.08) / (reach.y + 0.06 + blur * 0.3))
  light = (0.3 + 0.8 * ridge * ridge) * mix(0.5, 1, dive)
    * fiber(at.x + chart.grain, offset.y, thread, blur)

  // A sunken thread is lit mostly by way of the weft around it.
  tint = (chart.weft(line) * 1.6 + 0.26).mix(shading.white, floats)
  shaded = under * mix(1, smoothstep(-0.35, 0.3, distance), 0.4 + floats * 0.5)
  shaded.mix(palette.warp_color(chart.paint(line, thread)) * tint * light, coverage(distance, blur))
}

// How a handspun strand varies in brightness. Its twist fades out where it's too fine to draw.
fn fiber(along: F32, across: F32, strand: F32, blur: F32) -> F32 {
  // Both have to join up where the grain wraps round. So the slubs run there and back, turning at a
  // different row in each strand, and there are exactly seven twists in four rows.
  there_and_back = abs(modulo(along + strand * 397, grain_period) - grain_period / 2)
  slubs = noise(vec2(there_and_back * 0.13, strand * 7.3))
  twist = sin(fract(along * 1.75) * tau + across * 13 + strand * 2.1) * saturate(1 - blur * 4.5)
  0.82 + slubs * 0.32 + twist * 0.16
}
