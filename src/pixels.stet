// Maps a panel's own pixels to positions in the shared picture.
import ./geometry { Bounds, Connector, Heading, Pose, origin, touch }

// The number of pixels along a panel's edge.
pub type Resolution = Int where it >= 1

// A pixel of a panel or of the picture, counted from its top left corner.
pub data Pixel { x: Int, y: Int }

pub spec fn is_on_panel(pixel: Pixel, resolution: Int) -> Bool {
  0 <= pixel.x < resolution and 0 <= pixel.y < resolution
}

// Returns where a pixel is within its cell, when its panel's top edge points to `top`.
fn turned(pixel: Pixel, top: Heading, resolution: Resolution) -> Pixel {
  last = resolution - 1
  match top {
    :up => pixel
    :right => Pixel { x: last - pixel.y, y: pixel.x }
    :down => Pixel { x: last - pixel.x, y: last - pixel.y }
    :left => Pixel { x: pixel.y, y: last - pixel.x }
  }
}

// Returns the position that a panel's pixel shows, in a picture that fills `bounds`.
pub fn position(pixel: Pixel, pose: Pose, bounds: Bounds, resolution: Resolution) -> Pixel {
  // A panel shows only the square of the picture that it hangs in.
  claim if is_on_panel(pixel, resolution) {
    0 <= result.x - (pose.cell.x - bounds.left) * resolution < resolution
      and 0 <= result.y - (pose.cell.y - bounds.top) * resolution < resolution
  }

  offset = bounds.offset_of(pose.cell)
  inner = turned(pixel, pose.top, resolution)
  Pixel { x: offset.x * resolution + inner.x, y: offset.y * resolution + inner.y }
}

pub proof fn pixels_stay_in_the_picture(
  pixel: Pixel,
  pose: Pose,
  bounds: Bounds,
  resolution: Resolution,
) {
  require is_on_panel(pixel, resolution), bounds.has(pose.cell)
  claim 0 <= position(pixel, pose, bounds, resolution).x < bounds.columns() * resolution
  claim 0 <= position(pixel, pose, bounds, resolution).y < bounds.rows() * resolution
}

pub proof fn no_two_pixels_share_a_position(
  a: Pixel,
  pose_a: Pose,
  b: Pixel,
  pose_b: Pose,
  bounds: Bounds,
  resolution: Resolution,
) {
  require is_on_panel(a, resolution), is_on_panel(b, resolution)
  require pose_a.cell != pose_b.cell or (pose_a == pose_b and a != b)
  claim position(a, pose_a, bounds, resolution) != position(b, pose_b, bounds, resolution)
}

// Whether a pixel is on a connector's edge, `along` pixels clockwise from where that edge begins.
spec fn is_on_edge(pixel: Pixel, connector: Connector, along: Int, last: Int) -> Bool {
  match connector {
    :top => pixel.x == along and pixel.y == 0
    :right => pixel.x == last and pixel.y == along
    :bottom => pixel.x == last - along and pixel.y == last
    :left => pixel.x == 0 and pixel.y == last - along
  }
}

// Two pixels that face each other across a seam show neighboring positions, so no panel's part of
// the picture is mirrored or turned against the next one's.
pub proof fn the_picture_is_seamless(
  a: Pixel,
  here: Pose,
  near: Connector,
  b: Pixel,
  there: Pose,
  far: Connector,
  along: Int,
  bounds: Bounds,
  resolution: Resolution,
) {
  require touch(here, near, there, far)
  require is_on_edge(a, near, along, resolution - 1)
  require is_on_edge(b, far, resolution - 1 - along, resolution - 1)
  claim is_next(
    position(a, here, bounds, resolution),
    here.heading_of(near),
    position(b, there, bounds, resolution),
  )
}

// Within a panel too, a step toward an edge is a step in the picture the way that the edge points.
pub proof fn no_panel_is_scrambled(
  a: Pixel,
  b: Pixel,
  toward: Connector,
  pose: Pose,
  bounds: Bounds,
  resolution: Resolution,
) {
  require is_next(a, origin.heading_of(toward), b)
  claim is_next(
    position(a, pose, bounds, resolution),
    pose.heading_of(toward),
    position(b, pose, bounds, resolution),
  )
}

spec fn is_next(from: Pixel, heading: Heading, to: Pixel) -> Bool {
  to.x == from.x + heading.dx and to.y == from.y + heading.dy
}
