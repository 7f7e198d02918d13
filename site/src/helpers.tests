// Builds for tests to compare, and a slow model to check the answers by.
import ./changes { Change }
import ./comparison { Comparison }
import ./listing
import ./reach { Reference, root }
import ./renames { Corrections }
import ./review { Review }

pub fn compared(previous_text: Str, latest_text: Str) -> Comparison {
  (previous, latest) = (listing.parse(previous_text), listing.parse(latest_text))
  Comparison(previous, latest, renames.pair_up(previous, latest, Corrections {}))
}

pub fn review_of(previous: Str, latest: Str) -> Review {
  Review(listing.parse(previous), listing.parse(latest), Corrections {})
}

// The changes that have these keys, such as "added app → chat".
pub fn named(both: Comparison, keys: [Str]) -> Set<Change> {
  all = changes.between(both)
  Set.of(
    keys.map(key => all.first_where(it => it.key(both) == key) else panic("no change is {key}"))
  )
}

// Goes over all the references again and again, until a pass finds nothing more.
pub fn plainly_reached(references: [Reference]) -> Set<Size> {
  var reached = Set<Size>.of([root])
  loop {
    size_before = reached.size
    for reference in references {
      if reached.has(reference.from) { reached.add(reference.to) }
    }

    if reached.size == size_before { return reached }
  }
}

// There are only a few components, so that random references often share targets and form circles.
pub type Slot = Int where 0 <= it < 8
pub type Presence = both | previous | latest

pub data SketchedComponent {
  presence: Presence,
  previous_bytes: u16,
  latest_bytes: u16,
  is_resized: Bool,
}

pub data SketchedReference { from: Slot, to: Slot, presence: Presence }

pub data Sketch {
  components: [SketchedComponent; 8],
  references: [SketchedReference; 20],
  has_entry: Bool,
}

pub fn Sketch.compared(self) -> Comparison { compared(@listing(:previous), @listing(:latest)) }

pub fn Sketch.size(self, side: Presence) -> Int { @slots(side).sum(slot => @bytes(slot, side)) }

fn Sketch.slots(self, side: Presence) -> List<Slot> {
  all: List<Slot> = [0, 1, 2, 3, 4, 5, 6, 7]
  all.filter(
    slot => slot == 0 or @components[slot].presence == :both or @components[slot].presence == side
  )
}

fn Sketch.bytes(self, slot: Slot, side: Presence) -> Int {
  component = @components[slot]
  if side == :latest and component.is_resized {
    component.latest_bytes
  } else {
    component.previous_bytes
  }
}

fn Sketch.listing(self, side: Presence) -> Text {
  names = ["app", "home", "pay", "chat", "video", "fonts", "scan", "db"]
  slots = @slots(side)
  var lines = slots.map(slot => "{names[slot]} {@bytes(slot, side)} @Team {slot % 3}")
  for reference in @references {
    is_present = reference.presence == :both or reference.presence == side
    if is_present and slots.has(reference.from) and slots.has(reference.to) {
      lines.push("{names[reference.from]} -> {names[reference.to]}")
    }
  }

  if @has_entry { lines.push("entry: app") }
  lines.join("\n")
}
