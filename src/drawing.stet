// Draws a discovered layout, and the test pattern that its panels show.
import ./faults { Layout }
import ./geometry { Bounds, Cell }
import ./panel { View }
import ./pixels { Pixel, Resolution }
import ./wall { Wall }
import ./wording

// Prints each panel's name and the way that it's turned, under numbered columns.
pub fn print_layout(wall: Wall, layout: Layout, bounds: Bounds, print: fn(Str)) {
  var labels = Map<Cell, Text>(), width = "{bounds.columns() - 1}".size
  for cell, group in layout {
    label = group.map(placed => wording.label(wall, placed.panel, placed.pose.top)).join("+")
    width = max(width, label.size)
    labels[bounds.offset_of(cell)] = label
  }

  margin = "{bounds.rows() - 1}".size
  print(layout_line("", margin, List.filled_by(bounds.columns(), x => "{x}"), width))
  for y in 0..bounds.rows() {
    row: List<Text> = List.filled_by(bounds.columns(), x => labels.get(Cell { x, y }) else ".")
    print(layout_line("{y}", margin, row, width))
  }
}

fn layout_line(title: Str, margin: Int, labels: [Text], width: Int) -> Text {
  line = "{title.pad_start(margin)}  {labels.map(label => label.pad_end(width)).join("  ")}"
  line.trim_end()
}

// The layout and its bounds have already been turned by `quarters`.
pub fn print_picture(
  wall: Wall,
  layout: Layout,
  bounds: Bounds,
  quarters: Int,
  resolution: Resolution,
  print: fn(Str),
) {
  seam = "+" + "{"--".repeat(resolution)}+".repeat(bounds.columns())
  print(seam)
  for y in bounds.top..=bounds.bottom {
    faces = List.filled_by(bounds.columns(), column => {
      cell_face(wall, layout, Cell { x: bounds.left + column, y }, quarters, resolution)
    })

    for line in 0..resolution { print("|{faces.map(face => face[line]).join("|")}|") }
    print(seam)
  }
}

fn cell_face(
  wall: Wall,
  layout: Layout,
  cell: Cell,
  quarters: Int,
  resolution: Resolution,
) -> List<Text> {
  group = layout.get(cell) else return List.filled(resolution, "  ".repeat(resolution))
  [placed] = group else return List.filled(resolution, "!!".repeat(resolution))
  view = wall.network.panels[placed.panel].view else panic("every panel in a settled survey is lit")
  panel_face(view.turned(quarters), resolution)
}

// The panel lights its pixels in its own order, and the whole frame is then turned as the panel is.
// Drawing straight from the pattern would hide any mistake in the panel's mapping.
fn panel_face(view: View, resolution: Resolution) -> List<Text> {
  width = view.outline.bounds.columns() * resolution
  height = view.outline.bounds.rows() * resolution
  var frame = List.filled_by(resolution, y => {
    List.filled_by(
      resolution,
      x => pattern(view.position(Pixel { x, y }, resolution), width, height),
    )
  })

  for _ in 0..Int(view.fix.pose.top) { frame = turned_clockwise(frame) }
  frame.map(row => row.join(""))
}

fn turned_clockwise(square: [List<Text>]) -> List<List<Text>> {
  List.filled_by(square.size, column => square.map(row => row[column]).reversed())
}

// The test pattern has lettered columns and numbered rows around diamonds that share the picture's
// center. A pixel takes two characters, which makes it about square.
fn pattern(at: Pixel, width: Int, height: Int) -> Text {
  if at.y == 0 or at.y == height - 1 { return "{Char('a' + u8(at.x % 26))} " }
  if at.x == 0 or at.x == width - 1 { return (at.y % 100).zero_pad(2) }

  // These are in half pixels, since the center may fall between two.
  dx = 2 * at.x + 1 - width
  dy = 2 * at.y + 1 - height
  if (dx.abs() + dy.abs()) / 2 % 3 == 1 { diamond_stroke(dx.sign(), dy.sign()) } else { ". " }
}

table diamond_stroke(side: Int, half: Int) -> Str {
  0  | -1 => `/\`
  0  | 1  => `\/`
  -1 | 0  => "<<"
  1  | 0  => ">>"
  -1 | -1 => "//"
  1  | 1  => "//"
  _  | _  => `\\`
}
