// Builds for tests to compare, and a slow model to check the answers by.
import ./build { Build }
import ./bundle { Bundle }
import ./changes { Change }
import ./comparison { Comparison }
import ./listing
import ./plan { Decision, Plan }
import ./reach { Reference, root }
import ./renames { Corrections }
import ./review { Review }

pub fn compared(previous_text: Str, latest_text: Str) -> Comparison {
  (previous, latest) = (listing.parse(previous_text), listing.parse(latest_text))
  Comparison(previous, latest, renames.pair_up(previous, latest, Corrections {}))
}

pub fn review_of(previous: Str, latest: Str) -> Review {
  Review(listing.parse(previous), listing.parse(latest), Corrections {})
}

// The changes that have these keys, such as "added app → chat".
pub fn named(both: Comparison, keys: [Str]) -> Set<Change> {
  all = changes.between(both)
  Set.of(
    keys.map(key => all.first_where(it => it.key(both) == key) else panic("no change is {key}"))
  )
}

// Goes over all the references again and again, until a pass finds nothing more.
pub fn plainly_reached(references: [Reference]) -> Set<Size> {
  var reached = Set<Size>.of([root])
  loop {
    size_before = reached.size
    for reference in references {
      if reached.has(reference.from) { reached.add(reference.to) }
    }

    if reached.size == size_before { return reached }
  }
}

// A slow model of who holds a component: each reference that could be the last step out of the
// components that both builds have, on some route to it.
pub fn plain_holders(bundle: Bundle, other: Bundle, component: Size) -> List<Reference> {
  all = bundle.wiring.references
  beyond = all.filter(it => not other.is_shipped[it.from] and not other.is_shipped[it.to])
  holders = all.filter(
    it => other.is_shipped[it.from]
      and not other.is_shipped[it.to]
      and plainly_reached(beyond + [Reference { from: root, to: it.to }]).has(component)
  )
  sole =
    holders.filter(holder => not plainly_reached(all.filter(it => it != holder)).has(component))
  if sole.is_empty() { holders } else { sole }
}

// Whether a chain of references leads from one component to another, or they're the same one.
fn plainly_leads(build: Build, start: Size, end: Size) -> Bool {
  var found = Set<Size>.of([start])
  for _ in build.components {
    for (from, to) in build.references {
      if found.has(from) { found.add(to) }
    }
  }

  found.has(end)
}

// A slow model of the entry points: those that are declared or have lasted, and each component that
// only its own circle leads to, if none of those is in it.
pub fn plain_entries(build: Build, lasting: [Size]) -> List<Size> {
  known = build.declared_entries + lasting
  all = List.filled_by(build.components.size, at => Size(at))
  all.filter(
    c => known.has(c)
      or all.all(
        other => not plainly_leads(build, other, c)
          or (plainly_leads(build, c, other) and not known.has(other))
      )
  )
}

// Where the latest build lists the previous one's undeclared entry points.
pub fn plainly_lasting(review: Review) -> List<Size> {
  undeclared =
    plain_entries(review.previous, []).filter(c => not review.previous.declared_entries.has(c))
  undeclared.filter_map(was => review.pairing.partners.find(was).map(at => Size(at)))
}

// Two bits of `picks` decide each change. Half of them are reversed, and a quarter accepted.
pub fn plan_of(review: Review, picks: u64) -> Plan {
  var saved = Map<Text, Decision>()
  for at, change in review.changes {
    match (picks >> (2 * at % 64)) & 3 {
      0 => continue
      2 => saved[change.key(review.both)] = :accepted
      else => saved[change.key(review.both)] = :reversed
    }
  }

  Plan(review, saved)
}
