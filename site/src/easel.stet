// Shows a miniature, the same way round as the loom.
import browser
import ./miniature { Line }
import ./studio
import ./threading { thread_count }

pub view Easel(lines: List<Line>, label: Str) {
  var screen: HTMLCanvasElement? = none
  live is_upright = studio.layout.is_upright

  task paint {
    run while @screen is some(canvas)
    restart on lines, @is_upright

    draw(canvas, lines, @is_upright)
  }

  <canvas
    class="easel"
    class.upright={@is_upright}
    role="img"
    aria-label={label}
    on.mount={@screen = element}
  ></canvas>
}

fn draw(canvas: HTMLCanvasElement, lines: [Line], is_upright: Bool) {
  canvas.width = if is_upright { thread_count } else { lines.size }
  canvas.height = if is_upright { lines.size } else { thread_count }

  // This keeps the picture off the GPU, which the browser may take away.
  pen = canvas.get_context("2d", will_read_frequently: true) else return
  for row, line in lines {
    for thread, hex in line {
      (x, y) = if is_upright { (thread, lines.size - 1 - row) } else { (row, thread) }
      pen.fill_style = "#{hex.hex(6)}"
      pen.fill_rect(x, y, 1, 1)
    }
  }
}
