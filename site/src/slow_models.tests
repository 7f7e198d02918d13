// Plainer ways to get the page's answers, for tests to check it by. Keep them apart from the code
// that they check, however alike the two look.
import ./build { Build }
import ./bundle { Bundle }
import ./changes { Change }
import ./plan { Plan }
import ./reach { Reference, root }
import ./review { Review }
import ./sizes { Bytes }

// What a change is about, in the words of the listings that have it. No correction can alter that.
pub fn plain_subject(change: Change, review: Review) -> Text {
  both = review.both
  match change {
    :added(it) => "added {both.name(it.from)} → {both.name(it.to)}"
    :removed(it) => "removed {previous_name(it.from, review)} → {previous_name(it.to, review)}"
    :resized(c) => "resized {previous_name(c, review)} → {both.name(c)}"
  }
}

// The changes in size whose components a correction has given other changes in size.
pub fn superseded(before: Review, after: Review) -> List<Text> {
  before.changes.filter_map(change => {
    :resized(_) = change else return none
    later = try after.changes.first_where(it => it.key(after.both) == change.key(before.both))
    subject = plain_subject(change, before)
    if plain_subject(later, after) == subject { none } else { subject }
  })
}

fn previous_name(component: Size, review: Review) -> Text {
  name = review.both.name(component)
  now = review.latest.components.find_where(it => it.name == name) else return name
  was = review.pairing.partners[now] else panic("the previous build has {name}")
  review.previous.components[was].name
}

// Goes over all the references again and again, until a pass finds nothing more.
pub fn plainly_reached(references: [Reference]) -> Set<Size> {
  var reached = Set<Size>.of([root])
  loop {
    size_before = reached.size
    for reference in references {
      if reached.has(reference.from) { reached.add(reference.to) }
    }

    if reached.size == size_before { return reached }
  }
}

// A slow model of who holds a component: each reference that could be the last step out of the
// components that both builds have, on some route to it.
pub fn plain_holders(bundle: Bundle, other: Bundle, component: Size) -> List<Reference> {
  all = bundle.wiring.references
  beyond = all.filter(it => not other.is_shipped[it.from] and not other.is_shipped[it.to])
  holders = all.filter(
    it => other.is_shipped[it.from]
      and not other.is_shipped[it.to]
      and plainly_reached(beyond + [Reference { from: root, to: it.to }]).has(component)
  )
  sole =
    holders.filter(holder => not plainly_reached(all.filter(it => it != holder)).has(component))
  if sole.is_empty() { holders } else { sole }
}

// A slow model of a change's weight, which goes over every component and doesn't use the ledger.
pub fn plain_weight(change: Change, review: Review) -> Int {
  (before, after) = (review.both.previous, review.both.latest)
  all = List.filled_by(after.count(), c => Size(c))
  new = all.filter(c => after.is_shipped[c] and not before.is_shipped[c])
  gone = all.filter(c => before.is_shipped[c] and not after.is_shipped[c])
  match change {
    :resized(c) => after.bytes[c] - before.bytes[c]
    :added(it) if new.has(it.from) => {
      stays = plainly_reached(after.wiring.references.filter(other => other != it))
      all.filter(c => not stays.has(c)).sum(c => after.weight(c))
    }
    :added(it) => new.filter(c => plain_holders(after, before, c).has(it)).sum(c => after.weight(c))
    :removed(it) =>
      -gone.filter(c => plain_holders(before, after, c).has(it)).sum(c => before.weight(c))
  }
}

// How much smaller the build that has a reference would be without it.
fn plainly_kept(change: Change, review: Review) -> Int {
  (bundle, cut) = match change {
    :added(it) => (review.both.latest, it)
    :removed(it) => (review.both.previous, it)
    :resized(_) => return 0
  }

  stays = plainly_reached(bundle.wiring.references.filter(it => it != cut))
  bundle.size - stays.keys().sum(c => Int(bundle.bytes[c]))
}

pub fn is_plainly_small(change: Change, review: Review, plan: Plan, size: Int) -> Bool {
  plan.decisions.get(change) != :reversed
    and -size < plain_weight(change, review) < size
    and plainly_kept(change, review) < size
}

// A size that's 0, or within a byte of what some change weighs or keeps, or some line comes to.
pub fn size_near(review: Review, pick: u16) -> Bytes {
  figures = [0]
    + review.changes.map(it => plain_weight(it, review))
    + review.changes.map(it => plainly_kept(it, review))
    + review.lines.map(it => it.bytes)
  max(figures[Int(pick) / 3 % figures.size].abs() + Int(pick) % 3 - 1, 0)
}

// Whether a chain of references leads from one component to another, or they're the same one.
fn plainly_leads(build: Build, start: Size, end: Size) -> Bool {
  var found = Set<Size>.of([start])
  for _ in build.components {
    for (from, to) in build.references {
      if found.has(from) { found.add(to) }
    }
  }

  found.has(end)
}

// A slow model of the entry points: those that are declared or have lasted, and each component that
// only its own circle leads to, if none of those is in it.
pub fn plain_entries(build: Build, lasting: [Size]) -> List<Size> {
  known = build.declared_entries + lasting
  all = List.filled_by(build.components.size, at => Size(at))
  all.filter(
    c => known.has(c)
      or all.all(
        other => not plainly_leads(build, other, c)
          or (plainly_leads(build, c, other) and not known.has(other))
      )
  )
}

// Where the latest build lists the previous one's undeclared entry points.
pub fn plainly_lasting(review: Review) -> List<Size> {
  undeclared =
    plain_entries(review.previous, []).filter(c => not review.previous.declared_entries.has(c))
  undeclared.filter_map(was => review.pairing.partners.find(was).map(at => Size(at)))
}
