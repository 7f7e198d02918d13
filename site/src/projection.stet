// Works out what the app would be if some of its changes were reversed.
import ./bundle { Bundle }
import ./changes { Change }
import ./comparison { Comparison }
import ./reach { Reference, is_reachable }
import ./sizes { Bytes }

pub fn project(both: Comparison, reversed: Set<Change>) -> Bundle {
  claim is_projection(both, reversed, result)

  // Nothing is dropped while a component that stays still refers to it.
  claim every reference in both.latest.wiring.references {
    if result.is_shipped[reference.from] and not reversed.has(:added(reference)) {
      result.is_shipped[reference.to]
    }
  }

  kept = both.latest.wiring.references.filter(reference => not reversed.has(:added(reference)))
  restored = both.previous.wiring.references.filter(
    reference => not both.latest.is_shipped[reference.from] or reversed.has(:removed(reference))
  )
  bytes = List<Bytes>.filled_by(
    both.labels.size,
    c => if both.latest.is_shipped[c] and not reversed.has(:resized(c)) {
      both.latest.bytes[c]
    } else {
      both.previous.bytes[c]
    },
  )

  Bundle(bytes, kept + restored)
}

// Whether a bundle has just the references and sizes that the reversals call for.
pub spec fn is_projection(both: Comparison, reversed: Set<Change>, projected: Bundle) -> Bool {
  projected.count() == both.labels.size
    and (every reference: Reference {
      projected.wiring.references.has(reference) == is_planned(both, reversed, reference)
    })
    and every c in 0..projected.count() {
      is_as_before = reversed.has(:resized(c)) or not both.latest.is_shipped[c]
      projected.bytes[c] == if is_as_before { both.previous.bytes[c] } else { both.latest.bytes[c] }
    }
}

// A component that has gone keeps its old references, which only matter if it's brought back.
spec fn is_planned(both: Comparison, reversed: Set<Change>, reference: Reference) -> Bool {
  (both.latest.wiring.references.has(reference) and not reversed.has(:added(reference)))
    or (both.previous.wiring.references.has(reference)
      and (reversed.has(:removed(reference)) or not both.latest.is_shipped[reference.from]))
}

pub proof fn reversing_nothing_gives_latest(
  both: Comparison,
  reversed: Set<Change>,
  projected: Bundle,
) {
  require is_projection(both, reversed, projected) and reversed.is_empty()
  claim projected.is_shipped == both.latest.is_shipped and projected.size == both.latest.size

  bundle.same_where_it_ships(both.latest, projected)
}

pub proof fn reversing_everything_gives_previous(
  both: Comparison,
  reversed: Set<Change>,
  projected: Bundle,
) {
  require is_projection(both, reversed, projected)
  require every change: Change { reversed.has(change) == changes.is_change(both, change) }
  claim projected.is_shipped == both.previous.is_shipped and projected.size == both.previous.size

  bundle.same_where_it_ships(both.previous, projected)
}

// The bytes that reversing one more change would save, which is negative if the app would grow.
pub fn saving_from(
  both: Comparison,
  reversed: Set<Change>,
  projected: Bundle,
  change: Change,
) -> Int {
  var with_it = copy reversed
  with_it.add(change)
  projected.size - project(both, with_it).size
}
