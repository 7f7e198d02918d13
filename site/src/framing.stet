// Decides how much of the map its frame opens on. Lengths are the layout's, unless they're pixels.
import extra/zoomable/zoom { Zoom }
import ./layout { Layout, Point }

const margin = 8.0

// A small map is centered in a frame of this width, so that its boxes aren't blown up.
const least_width = 860.0

// Room above and below a zoomed map, which keeps the zoom buttons off its last row of boxes.
const end_margin = 44.0

const most_frame_pixels = 500.0
const least_frame_pixels = 180.0

// At this many pixels to a unit, a name is 10 pixels high.
const least_legible = 0.8

// A phone's frame shows at least two narrow boxes and the wire between them.
const least_in_view = 334.0

// The picture is the layout and the space round it. It opens at `scale`, where 1 shows it all.
pub data Frame { left: F64, top: F64, width: F64, height: F64, scale: F64 }

pub fn Frame.new(arranged: Layout, frame_pixels: F64) -> Frame {
  (width, height) = (arranged.width + 2.0 * margin, arranged.height)
  roomy = max(width, least_width)
  if min(frame_pixels / roomy, most_frame_pixels / height) >= least_legible {
    return around(arranged, roomy, height, 1.0)
  }

  // The picture has the frame's shape, so that one scale sets what's in view both ways.
  across = max(frame_pixels, least_in_view)
  down = (height + 2.0 * end_margin).clamp(least_frame_pixels, min(most_frame_pixels, across))
  scale = max(1.0, max(width / across, (height + 2.0 * end_margin) / down))
  around(arranged, across * scale, down * scale, scale)
}

// How wide a layout can be without having to shrink.
pub fn room_in(frame_pixels: F64) -> F64 { min(frame_pixels, least_width) - 2.0 * margin }

pub fn is_too_tall(arranged: Layout) -> Bool { arranged.height * least_legible > most_frame_pixels }

fn around(arranged: Layout, width: F64, height: F64, scale: F64) -> Frame {
  Frame {
    left: (arranged.width - width) / 2.0,
    top: (arranged.height - height) / 2.0,
    width,
    height,
    scale,
  }
}

// A box or a button on the map.
pub data Area { from: Point, to: Point }

fn Area.joined(self, other: Area) -> Area {
  Area {
    from: Point { x: min(@from.x, other.from.x), y: min(@from.y, other.from.y) },
    to: Point { x: max(@to.x, other.to.x), y: max(@to.y, other.to.y) },
  }
}

// Shows the first area, and each of the others that fits in view with it.
pub fn Frame.aimed_at(self, areas: [Area], scale: F64) -> Zoom {
  (across, down) = (@width / scale, @height / scale)
  var wanted = areas.first() else return Zoom(scale: scale)
  for area in areas {
    wider = wanted.joined(area)
    if wider.to.x - wider.from.x <= across and wider.to.y - wider.from.y <= down { wanted = wider }
  }

  Zoom(
    scale: scale,
    x: middle_for((wanted.from.x + wanted.to.x) / 2.0, across, @left, @width, margin),
    y: middle_for((wanted.from.y + wanted.to.y) / 2.0, down, @top, @height, end_margin),
  )
}

// The view stops just past the layout's edges, and never leaves the picture. A layout
// that fits in it is centered.
fn middle_for(wanted: F64, in_view: F64, start: F64, whole: F64, overshoot: F64) -> F64 {
  slack = max(0.0, (whole - in_view) / 2.0 + min(0.0, start + overshoot))
  middle = start + whole / 2.0
  (wanted.clamp(middle - slack, middle + slack) - start) / whole
}

pub fn Frame.shows(self, area: Area, view_now: Zoom) -> Bool {
  (x, y) = (@left + view_now.x * @width, @top + view_now.y * @height)
  (across, down) = (@width / view_now.scale / 2.0, @height / view_now.scale / 2.0)
  x - across <= area.from.x
    and area.to.x <= x + across
    and y - down <= area.from.y
    and area.to.y <= y + down
}
