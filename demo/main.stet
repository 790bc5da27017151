// Edits a seascape with a tilted horizon, and prints an SVG of what the editor shows at each step.

import cropframe { Cropper, Dial, Output, Overlay, PixelSize, Point, Rect, Transform, View }
import markup
import vectors { vec2 }

const area = Rect { x: 40.0, y: 50.0, width: 320.0, height: 240.0 }

fn main() {
  var cropper =
    Cropper(PixelSize { width: 4000, height: 3000 }, PixelSize { width: 240, height: 240 })
  cropper.set_view(View { area })
  var panels: List<(Text, Html)> = [("As it was taken", draw_editor(cropper.overlay()))]

  cropper.begin_drag(:dial(Dial {}), vec2(200.0, 310.0))
  cropper.drag_to(vec2(232.0, 310.0))
  cropper.end_drag()
  panels.push(("Dial at {cropper.angle()} degrees", draw_editor(cropper.overlay())))

  cropper.set_view(View { area, fit: :picture })
  cropper.set_aspect(:ratio(1, 1))
  drag(edit cropper, cropper.overlay().handle(:bottom_left), vec2(40.0, -40.0))
  panels.push(("Square, and a corner pulled in", draw_editor(cropper.overlay())))

  drag(edit cropper, cropper.overlay().frame.center(), vec2(300.0, 0.0))
  panels.push(("Slid along the top edge", draw_editor(cropper.overlay())))

  cropper.flip(:horizontal)
  panels.push(("Flipped", draw_editor(cropper.overlay())))

  output = cropper.output_at_minimum()
  panels.push(("Output, {output.width} by {output.height}", draw_output(output)))
  Console.print(draw_sheet(panels).text())
}

// An editor makes these three calls when the pointer goes down, moves and comes up.
fn drag(edit cropper: Cropper, from: Point, offset: Point) {
  cropper.begin_drag(cropper.grip_at(from), from)
  cropper.drag_to(from + offset)
  cropper.end_drag()
}

// This stands in for a photo of 4000 by 3000 pixels.
fn draw_picture(from_source: Transform) -> Html {
  Transform { a, b, c, d, e, f } = from_source
  """
    <g transform="matrix({a} {b} {c} {d} {e} {f})">
      <rect width="4000" height="3000" fill="#9fd4f0"/>
      <circle cx="3100" cy="700" r="280" fill="#ffd75e"/>
      <polygon points="0,1781 4000,1219 4000,3000 0,3000" fill="#1f6f9f"/>
      <polygon points="2200,1620 2700,1550 2620,1690 2310,1735" fill="#b5432e"/>
      <polygon points="2290,1570 2370,1000 2650,1520" fill="#fffaf0"/>
    </g>
    """
}

fn draw_editor(overlay: Overlay) -> Html {
  Rect { x, y, width, height } = overlay.frame
  var grid = List<Html>()
  for (from, to) in overlay.grid() {
    grid.push("<line x1='{from.x}' y1='{from.y}' x2='{to.x}' y2='{to.y}' stroke-width='0.5'/>")
  }

  """
    {draw_picture(overlay.from_source)}
    <g stroke="white" fill="none">
      <rect x="{x}" y="{y}" width="{width}" height="{height}" stroke-width="2"/>{grid}
    </g>
    """
}

fn draw_output(output: Output) -> Html {
  """
    <clipPath id="output"><rect width="{output.width}" height="{output.height}"/></clipPath>
    <g transform="translate(80 50)" clip-path="url(#output)">{draw_picture(output.from_source)}</g>
    """
}

fn draw_sheet(panels: [(Text, Html)]) -> Html {
  var cells = List<Html>()
  for index, (caption, drawing) in panels {
    cells.push("""
      <g transform="translate({20 + index % 3 * 440} {20 + index / 3 * 380})">
        {drawing}
        <text x="200" y="355" text-anchor="middle" fill="white">{caption}</text>
      </g>
      """)
  }

  """
    <svg xmlns="http://www.w3.org/2000/svg" width="1320" height="790" font-family="sans-serif" font-size="16">
      <rect width="1320" height="790" fill="#202428"/>{cells}
    </svg>
    """
}
