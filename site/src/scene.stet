// Chooses what the map shows: what has changed, and how the app gets to it.
import ./changes { Change }
import ./layout { Layout, Point, Wire }
import ./reach { Reference, root }
import ./review { Review }
import ./routes { Routes }

// A map of more than this is too small to read, so it leaves out the smaller changes.
const most_components = 28
const most_for_one_change = 6
const most_stops = 3

pub const button_radius = 10.0

// `change` is none for a reference that's in both builds, or that left with its component.
pub data Link { key reference: Reference, change: Change? }

// It sits on a change's wire, and reverses it.
pub data Button { key change: Change, center: Point }

// The layout's corners go with `components`, and its wires with `links`.
pub data Scene {
  components: List<Size>,
  links: List<Link>,
  buttons: List<Button>,
  layout: Layout,
  left_out: Int,
}

type Atlas { latest: Routes, previous: Routes }

fn Atlas.new(review: Review) -> Atlas {
  Atlas { latest: Routes(review.both.latest), previous: Routes(review.both.previous) }
}

// `focus` is shown even if it wouldn't have made the cut, and nothing else moves if it would have.
pub fn scene_of(review: Review, focus: [Change], focus_components: [Size]) -> Scene {
  atlas = Atlas(review)
  var shown = Set<Size>()
  for line in review.lines.sorted_by(line => -line.bytes.abs()) {
    if shown.size >= most_components { break }
    shown.extend(atlas.needed_for(review, changes.behind(line.cause), line.components))
  }

  // What room is left goes to the changes that are charged nothing, and to the inner ones.
  for change in review.changes {
    if shown.size >= most_components { break }
    shown.extend(atlas.needed_for(review, [change], []))
  }

  shown.extend(atlas.needed_for(review, focus, focus_components))

  components = shown.keys().sorted()
  links = atlas.links_among(review, shown)
  place_of = Map.of(List.filled_by(components.size, at => at), at => (components[at], Size(at)))
  edges = links.map(link => (place_of[link.reference.from], place_of[link.reference.to]))
  arranged = layout.arrange(components.size, edges)
  Scene {
    buttons: buttons_on(links, arranged.wires),
    layout: arranged,
    left_out: review.lines.sum(
      line => line.components.count(component => not shown.has(component))
    ),
    components,
    links,
  }
}

fn buttons_on(links: [Link], wires: [Wire]) -> List<Button> {
  var buttons = List<Button>()
  for at, link in links {
    change = link.change else continue
    (start, end) = (wires[at].points[0], wires[at].points[1])
    center = Point { x: (start.x + end.x) / 2.0, y: (start.y + end.y) / 2.0 + wires[at].shift() }
    buttons.push(Button { change, center })
  }

  buttons
}

fn Atlas.needed_for(self, review: Review, listed: [Change], components: [Size]) -> List<Size> {
  both = review.both
  largest_first = components.sorted_by(c => -max(both.latest.weight(c), both.previous.weight(c)))
  var ends = largest_first.first_items(most_for_one_change).list()
  for change in listed.first_items(most_for_one_change) {
    match change {
      :added(reference) | :removed(reference) => ends.extend([reference.from, reference.to])
      :resized(component) => ends.push(component)
    }
  }

  ends + ends.flat_map(end => @approach_to(review, end))
}

// A short route is shown whole. A long one would make the map too wide, so it gives only its last
// few stops, and only those that are new or gone.
fn Atlas.approach_to(self, review: Review, component: Size) -> List<Size> {
  route = @route_to(review, component)
  if route.size <= most_stops { return route }
  route.last_items(most_stops).filter(stop => not review.both.is_in_both(stop))
}

fn Atlas.route_to(self, review: Review, component: Size) -> List<Size> {
  if review.both.latest.is_shipped[component] {
    @latest.to(component)
  } else {
    @previous.to(component)
  }
}

// Of the references that haven't changed, only one into each component is drawn.
fn Atlas.links_among(self, review: Review, shown: Set<Size>) -> List<Link> {
  both = review.both
  changed = Set.of(review.changes)
  var links = List<Link>()
  for reference in Set.of(both.latest.wiring.references + both.previous.wiring.references) {
    if not (shown.has(reference.from) and shown.has(reference.to)) { continue }

    change = [Change.added(reference), Change.removed(reference)].first_where(it => changed.has(it))
    route = [root] + @route_to(review, reference.to)
    is_on_route = route.ends_with([reference.from, reference.to])
    if change is not none or is_on_route or not both.is_in_both(reference.to) {
      links.push(Link { reference, change })
    }
  }

  links
}
