// Chooses what the map shows: what has changed, and how the app gets to it.
import ./changes { Change }
import ./framing { Area }
import ./layout { Layout, Point, Wire, box_height }
import ./reach { Reference, root }
import ./review { Review }
import ./routes { Routes }
import ./small { Small }

// A map of more than this is too small to read, so it leaves out the smaller changes.
const most_components = 28
const most_for_one_change = 6
const most_stops = 3

// A box is widened for a long name, if the map has room.
const longest_name = 36
const letter_width = 7.5
const name_margins = 18.0

pub const button_radius = 10.0
const button_places = [0.5, 0.65, 0.35, 0.75, 0.25, 0.85, 0.15]

// `change` is none for a reference that's in both builds, that left with its component, or whose
// change is small.
pub data Link { key reference: Reference, change: Change?, is_small: Bool }

// It sits on a change's wire, and reverses it.
pub data Button { key change: Change, center: Point }

// The layout's corners go with `components`, and its wires with `links`.
pub data Scene {
  components: List<Size>,
  links: List<Link>,
  buttons: List<Button>,
  layout: Layout,
  left_out: Int,
}

type Atlas { latest: Routes, previous: Routes }

fn Atlas.new(review: Review) -> Atlas {
  Atlas { latest: Routes(review.both.latest), previous: Routes(review.both.previous) }
}

// `focus` is shown even if it wouldn't have made the cut, and nothing else moves if it would have.
pub fn scene_of(
  review: Review,
  focus: [Change],
  focus_components: [Size],
  room: F64 = 0.0,
  small: Small = Small(),
) -> Scene {
  atlas = Atlas(review)
  lines = review.lines.filter(line => not small.hides(line))
  var shown = Set<Size>()
  for line in lines.sorted_by(line => -line.bytes.abs()) {
    if shown.size >= most_components { break }
    listed = changes.behind(line.cause).filter(change => not small.has(change))
    shown.extend(atlas.needed_for(review, listed, line.components))
  }

  // What room is left goes to the changes that are charged nothing, and to the inner ones.
  for change in review.changes {
    if shown.size >= most_components { break }
    if not small.has(change) {
      shown.extend(atlas.needed_for(review, [change], []))
    } else if change is :added(it)
        and small.shown_line_of(it.to, review)?.cause is some(:added(_)) {
      // What it leads to is still part of a larger change.
      shown.extend(atlas.needed_for(review, [], [it.to]))
    }
  }

  shown.extend(atlas.needed_for(review, focus, focus_components))

  links = atlas.links_among(review, shown, small)
  letters = shown.keys().map(component => review.both.name(component).char_count()).max() else 0
  wanted_width = (F64(min(letters, longest_name)) * letter_width).ceil() + name_margins
  var components = shown.keys().sorted()
  var arranged = laid_out(components, links, wanted_width, room)

  // A box is level with the middle of those that it refers to. So if they can't all be in view,
  // the largest changes go in the middle, where both of their ends can be.
  if framing.is_too_tall(arranged) {
    components = from_the_middle(shown.keys())
    arranged = laid_out(components, links, wanted_width, room)
  }

  Scene {
    buttons: buttons_on(links, arranged.wires, review),
    layout: arranged,
    left_out: lines.sum(line => line.components.count(component => not shown.has(component))),
    components,
    links,
  }
}

fn laid_out(components: [Size], links: [Link], wanted_width: F64, room: F64) -> Layout {
  place_of = Map.of(List.filled_by(components.size, at => at), at => (components[at], Size(at)))
  edges = links.map(link => (place_of[link.reference.from], place_of[link.reference.to]))
  layout.arrange(components.size, edges, wanted_width, room)
}

pub fn letters_in(box_width: F64) -> Int {
  ((box_width - name_margins) / letter_width).floor().to_int() else panic("a box has a width")
}

fn from_the_middle(components: [Size]) -> List<Size> {
  var found = List<Size>()
  for at, component in components {
    found.insert(if at % 2 == 0 { 0 } else { at }, component)
  }

  found
}

// Where the selection is drawn, with what matters most first: what each change leads to, its button
// and where it starts. Shared baggage puts its own components before those.
pub fn Scene.areas_of(self, focus: [Change], focus_components: [Size]) -> List<Area> {
  boxes = focus_components.filter_map(component => @box_of(component))
  var found = List<Area?>()
  for change in focus.first_items(most_for_one_change) {
    match change {
      :added(it) | :removed(it) => {
        button = @buttons.first_where(button => button.change == change)
        found.extend([@box_of(it.to), button?.area(), @box_of(it.from)])
      }
      :resized(component) => found.push(@box_of(component))
    }
  }

  parts = found.filter_map(area => area)
  if focus.size > 1 { boxes + parts } else { parts + boxes }
}

fn Scene.box_of(self, component: Size) -> Area? {
  corner = @layout.corners[try @components.find(component)]
  Area { from: corner, to: Point { x: corner.x + @layout.box_width, y: corner.y + box_height } }
}

fn Button.area(self) -> Area {
  Area {
    from: Point { x: @center.x - button_radius, y: @center.y - button_radius },
    to: Point { x: @center.x + button_radius, y: @center.y + button_radius },
  }
}

// Each button takes the first place on its wire that's clear. One that finds none is left out,
// since the table or the inspector has it too. Steep wires go first, as they cross the most, and
// inner changes go last, as their buttons are seldom drawn.
fn buttons_on(links: [Link], wires: [Wire], review: Review) -> List<Button> {
  var waiting = List<(Change, Wire)>()
  for at, link in links { waiting.push((link.change else continue, wires[at])) }
  waiting.sort_by(
    ((change, wire)) => (change.is_inner(review.both), -(wire.points[1].y - wire.points[0].y).abs())
  )

  var buttons = List<Button>()
  for (change, wire) in waiting {
    places = button_places.map(share => wire.point_on_first_curve(share))
    center =
      places.first_where(place => not buttons.any(button => button.crowds(place))) else continue
    buttons.push(Button { change, center })
  }

  // This is the order that Tab visits them in.
  buttons.sorted_by(button => button.center.y)
}

fn Button.crowds(self, place: Point) -> Bool {
  (across, down) = (place.x - @center.x, place.y - @center.y)
  (across * across + down * down).sqrt() <= 2.0 * button_radius
}

fn Atlas.needed_for(self, review: Review, listed: [Change], components: [Size]) -> List<Size> {
  both = review.both
  largest_first = components.sorted_by(c => -max(both.latest.weight(c), both.previous.weight(c)))
  var ends = largest_first.first_items(most_for_one_change).list()
  for change in listed.first_items(most_for_one_change) {
    match change {
      :added(reference) | :removed(reference) => ends.extend([reference.from, reference.to])
      :resized(component) => ends.push(component)
    }
  }

  ends + ends.flat_map(end => @approach_to(review, end))
}

// A short route is shown whole. A long one would make the map too wide, so it gives only its last
// few stops, and only those that are new or gone.
fn Atlas.approach_to(self, review: Review, component: Size) -> List<Size> {
  route = @route_to(review, component)
  if route.size <= most_stops { return route }
  route.last_items(most_stops).filter(stop => not review.both.is_in_both(stop))
}

fn Atlas.route_to(self, review: Review, component: Size) -> List<Size> {
  if review.both.latest.is_shipped[component] {
    @latest.to(component)
  } else {
    @previous.to(component)
  }
}

// Of the references that haven't changed, only one into each component is drawn.
fn Atlas.links_among(self, review: Review, shown: Set<Size>, small: Small) -> List<Link> {
  both = review.both
  changed = Set.of(review.changes)
  var links = List<Link>()
  for reference in Set.of(both.latest.wiring.references + both.previous.wiring.references) {
    if not (shown.has(reference.from) and shown.has(reference.to)) { continue }

    found = [Change.added(reference), Change.removed(reference)].first_where(it => changed.has(it))
    is_small = found is some(it) and small.has(it)
    change = if is_small { none } else { found }
    route = [root] + @route_to(review, reference.to)
    is_on_route = route.ends_with([reference.from, reference.to])
    if change is not none or is_on_route or not both.is_in_both(reference.to) {
      links.push(Link { reference, change, is_small })
    }
  }

  links
}
