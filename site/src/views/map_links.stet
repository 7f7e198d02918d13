// The references on the map, and the buttons that reverse them.
import icons { Icon }
import ../changes { Change }
import ../layout { Point, Wire }
import ../review { Heading, heading_of_change, heading_of_line }
import ../scene { Link, button_radius }
import ../selection
import ../workspace

// A reference is drawn as thick as its charge, and dotted if the projected app doesn't use it.
pub view Connector(link: Link, wire: Wire) {
  projected = workspace.plan.projected
  is_used = projected.is_shipped[link.reference.from]
    and projected.wiring.targets_of(link.reference.from).has(link.reference.to)
  charge = link.change.map(change => workspace.review.charge(change)) else 0
  (tip, direction) = if wire.is_backward {
    (wire.points[0], -1.0)
  } else {
    (wire.points[wire.points.size - 1], 1.0)
  }

  <g
    class="link"
    class.unused={not is_used}
    data-tone={tone_of(link)}
    transform="translate(0 {wire.shift()})"
  >
    <title>{workspace.review.both.describe(link.reference)}</title>
    <path
      class="wire"
      d={path_along(wire.points)}
      stroke-width={1.4 + 4.0 * workspace.review.share_of_largest(charge)}
    />
    <path class="tip" d="M {tip.x} {tip.y} l {-7.0 * direction} -4.5 v 9 z"/>
  </g>
}

fn tone_of(link: Link) -> Heading? {
  if link.is_small { return none }
  if workspace.small.shown_line_of(link.reference.to, workspace.review) is some(line)
      and line.cause is not :resized(_) {
    return heading_of_line(line)
  }

  link.change.map(change => heading_of_change(change, workspace.review.both))
}

fn path_along(points: [Point]) -> Text {
  var path = "M {points[0].x} {points[0].y}"
  for at in 1..points.size {
    (from, to) = (points[at - 1], points[at])
    middle = (from.x + to.x) / 2.0
    path.add(" C {middle} {from.y} {middle} {to.y} {to.x} {to.y}")
  }

  path
}

pub view Scissors(change: Change, center: Point) {
  both = workspace.review.both

  if change.is_inner(both) and not workspace.plan.reversed.has(change) { return }

  // It's selected first, so that the selection moves on if taking the reversal back makes it small.
  fn press() {
    selection.follow(:change(change))
    workspace.toggle(change, :reversed)
  }

  <g
    class="scissors"
    data-tone={heading_of_change(change, both)}
    transform="translate({center.x} {center.y})"
    role="button"
    tabindex="0"
    aria-label="Reverse {change.title(both)} on the map"
    aria-pressed={workspace.plan.reversed.has(change)}
    on.click={press()}
    on.keydown.enter={press()}
    on.keydown.space.prevent={press()}
  >
    <title>"Reverse {change.title(both)}"</title>
    <circle r={button_radius}/>
    <Icon
      name={if change is :added(_) { icons.scissors } else { icons.undo_2 }}
      x="-6"
      y="-6"
      width="12"
      height="12"
    />
  </g>
}
