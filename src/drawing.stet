// Draws a discovered layout, and the test pattern that its panels show.
import ./layout { Layout, Place }
import ./panel { View }
import ./pixels { Pixel, Resolution }
import ./wall { Wall }
import ./wording

// Prints each panel's name and the way that it's turned, under numbered columns.
pub fn print_layout(wall: Wall, layout: Layout, print: fn(Str)) {
  var labels = Map<Place, Text>(), width = "{layout.columns() - 1}".size
  for place, panels in layout.occupants {
    label = panels.map(panel => wording.label(wall, panel, layout.poses[panel], layout)).join("+")
    width = max(width, label.size)
    labels[place] = label
  }

  margin = "{layout.rows() - 1}".size
  print(layout_line("", margin, List.filled_by(layout.columns(), column => "{column}"), width))
  for row in 0..layout.rows() {
    row_labels: List<Text> =
      List.filled_by(layout.columns(), column => labels.get(Place { column, row }) else ".")
    print(layout_line("{row}", margin, row_labels, width))
  }
}

fn layout_line(title: Str, margin: Int, labels: [Text], width: Int) -> Text {
  line = "{title.pad_start(margin)}  {labels.map(label => label.pad_end(width)).join("  ")}"
  line.trim_end()
}

pub fn print_picture(wall: Wall, layout: Layout, resolution: Resolution, print: fn(Str)) {
  seam = "+" + "{"--".repeat(resolution)}+".repeat(layout.columns())
  print(seam)
  for row in 0..layout.rows() {
    faces = List.filled_by(layout.columns(), column => {
      face_at(wall, layout, Place { column, row }, resolution)
    })

    for line in 0..resolution { print("|{faces.map(face => face[line]).join("|")}|") }
    print(seam)
  }
}

fn face_at(wall: Wall, layout: Layout, place: Place, resolution: Resolution) -> List<Text> {
  panels = layout.occupants.get(place) else return List.filled(resolution, "  ".repeat(resolution))
  [panel] = panels else return List.filled(resolution, "!!".repeat(resolution))
  view = wall.network.panels[panel].view else panic("every panel in a settled survey is lit")
  panel_face(layout.turned_view(view), resolution)
}

// The panel lights its pixels in its own order, and the whole frame is then turned as the panel is.
// Drawing straight from the pattern would hide any mistake in the panel's mapping.
fn panel_face(view: View, resolution: Resolution) -> List<Text> {
  width = view.outline.bounds.columns() * resolution
  height = view.outline.bounds.rows() * resolution
  var frame = List.filled_by(resolution, y => {
    List.filled_by(
      resolution,
      x => pattern(view.position(Pixel { x, y }, resolution), width, height),
    )
  })

  for _ in 0..Int(view.fix.pose.top) { frame = turned_clockwise(frame) }
  frame.map(row => row.join(""))
}

fn turned_clockwise(square: [List<Text>]) -> List<List<Text>> {
  List.filled_by(square.size, column => square.map(row => row[column]).reversed())
}

// The test pattern has lettered columns and numbered rows around diamonds that share the picture's
// center. A pixel takes two characters, which makes it about square.
fn pattern(at: Pixel, width: Int, height: Int) -> Text {
  if at.y == 0 or at.y == height - 1 { return "{Char('a' + u8(at.x % 26))} " }
  if at.x == 0 or at.x == width - 1 { return (at.y % 100).zero_pad(2) }

  // These are in half pixels, since the center may fall between two.
  dx = 2 * at.x + 1 - width
  dy = 2 * at.y + 1 - height
  if (dx.abs() + dy.abs()) / 2 % 3 == 1 { diamond_stroke(dx.sign(), dy.sign()) } else { ". " }
}

table diamond_stroke(side: Int, half: Int) -> Str {
  0  | -1 => `/\`
  0  | 1  => `\/`
  -1 | 0  => "<<"
  1  | 0  => ">>"
  -1 | -1 => "//"
  1  | 1  => "//"
  _  | _  => `\\`
}
