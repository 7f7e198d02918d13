// Works out how much each of thousands of references alone keeps. Searching the whole app for each
// would take seconds, so this only searches what hangs from the reference on the app's backbone.
import ./bundle { Bundle }
import ./reach { Reference, Wiring, is_reachable, root }

part proofs/keepers

// The bytes of what ships, and can't be reached without a reference.
pub spec fn bytes_kept(bundle: Bundle, cut: Reference) -> Int {
  range_list(0, bundle.count()).sum(c => if is_kept(bundle, cut, c) { bundle.weight(c) } else { 0 })
}

spec fn is_kept(bundle: Bundle, cut: Reference, component: Int) -> Bool {
  bundle.ships(component) and not is_reachable(bundle.wiring.references, cut, component)
}

pub type Keepers { pub readonly bundle: Bundle, backbone: Wiring, backward: Wiring }
  claim @bundle.has_backbone(@backbone)
  claim @backward.count() == @bundle.count()
  claim every r in @bundle.wiring.references { @backward.references.has(flipped(r)) }
  claim every r in @backward.references { @bundle.wiring.references.has(flipped(r)) }

fn flipped(reference: Reference) -> Reference {
  Reference { from: reference.to, to: reference.from }
}

pub fn Keepers.new(bundle: Bundle) -> Keepers {
  claim identical(result.bundle, bundle)

  backward = Wiring(bundle.count(), bundle.wiring.references.map(flipped))
  Keepers { bundle, backbone: bundle.backbone_wiring(), backward }
}

pub fn Keepers.bytes_kept_by(self, cut: Reference) -> Int {
  claim result == bytes_kept(@bundle, cut)

  kept = @kept_by(cut)
  proof kept_bytes_add_up(kept, @bundle, cut)
  kept.sum(c => @bundle.weight(c))
}

fn Keepers.kept_by(self, cut: Reference) -> List<Size> {
  claim result.all_distinct(c => c)
  claim every c: Size { result.has(c) == is_kept(@bundle, cut, c) }

  hanging: List<Size> = if @backbone.targets_of(cut.from).has(cut.to) { [cut.to] } else { [] }
  at_risk = spread(@backbone, hanging, cut, _ => true)
  proof the_rest_is_safe(@bundle, @backbone, cut, at_risk)

  entered = at_risk.listed.filter(c => @has_other_way_in(c, cut, at_risk))
  prove every c in at_risk.listed { entered.has(c) == @has_other_way_in(c, cut, at_risk) }
  saved = spread(@bundle.wiring, entered, cut, c => at_risk.has(c))
  proof nothing_else_is_saved(@bundle, cut, at_risk, saved)
  at_risk.listed.filter(c => @bundle.is_shipped[c] and not saved.has(c))
}

fn Keepers.has_other_way_in(self, to: Size, cut: Reference, at_risk: Marks) -> Bool {
  claim result
    == (to == root or any r in @bundle.wiring.references {
      r.to == to and r != cut and @bundle.ships(r.from) and not at_risk.has(r.from)
    })

  to == root
    or @backward.targets_of(to).any(
      from => @bundle.is_shipped[from] and not at_risk.has(from) and Reference { from, to } != cut
    )
}

// All that `start` leads to without the cut, by way of the components that are allowed.
fn spread(
  wiring: Wiring,
  start: [Size],
  cut: Reference,
  is_allowed: pure fn(Size) -> Bool,
) -> Marks {
  spec references = wiring.references
  spec is_sound = every c in start { is_reachable(references, cut, c) }
  claim every c in start { result.has(c) }
  claim every r in references {
    if r != cut and result.has(r.from) and is_allowed(r.to) { result.has(r.to) }
  }

  claim if is_sound {
    every c in result.listed { is_reachable(references, cut, c) }
  }

  var found = Marks {}, waiting = start.list()
  for c in start { found.add(c, wiring.count()) }
  while waiting.pop() is some(from) {
    invariant (every c in start { found.has(c) }) and every c in waiting { found.has(c) }
    invariant if is_sound {
      every c in found.listed { is_reachable(references, cut, c) }
    }

    invariant every r in references {
      if r != cut and found.has(r.from) and is_allowed(r.to) {
        found.has(r.to) or waiting.has(r.from)
      }
    }

    for at, to in wiring.targets_of(from) {
      invariant found.has(from)
        and (every c in start { found.has(c) })
        and every c in waiting { found.has(c) }
      invariant if is_sound {
        every c in found.listed { is_reachable(references, cut, c) }
      }

      invariant every r in references {
        if r != cut and found.has(r.from) and is_allowed(r.to) and r.from != from {
          found.has(r.to) or waiting.has(r.from)
        }
      }

      invariant every done in wiring.targets_of(from)[..at] {
        found.has(done) or not is_allowed(done) or Reference { from, to: done } == cut
      }

      if found.has(to) or not is_allowed(to) or Reference { from, to } == cut { continue }
      prove if is_sound { is_reachable(references, cut, to) } by {
        reach.one_step_further(references, cut, from, to)
      }

      found.add(to, wiring.count())
      waiting.push(to)
    }
  }

  found
}

// A set of components. It's several times as quick as a Set, which matters in a long chain.
type Marks { listed: List<Size> = [], is_marked: List<Bool> = [] }
  claim @listed.all_distinct(c => c)
  claim every c: Size { @listed.has(c) == (c < @is_marked.size and @is_marked[c]) }

fn Marks.has(self, component: Size) -> Bool {
  component < @is_marked.size and @is_marked[component]
}

fn Marks.add(edit self, component: Size, count: Size) {
  claim every c: Size { @has(c) == (c == component or old @has(c)) }

  if @has(component) { return }
  if @is_marked.is_empty() { @is_marked = List.filled(count, false) }
  @is_marked[component] = true
  @listed.push(component)
}
