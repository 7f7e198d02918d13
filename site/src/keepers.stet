// Works out how much each of thousands of references alone keeps. Searching the whole app for each
// would take seconds, so this only searches what hangs from the reference on the app's backbone.
import ./bundle { Bundle }
import ./reach { Marks, Reference, Wiring, is_reachable, root }

part proofs/keepers

// The bytes of what ships, and can't be reached without a reference.
pub spec fn bytes_kept(bundle: Bundle, cut: Reference) -> Int {
  range_list(0, bundle.count()).sum(c => if is_kept(bundle, cut, c) { bundle.weight(c) } else { 0 })
}

spec fn is_kept(bundle: Bundle, cut: Reference, component: Int) -> Bool {
  bundle.ships(component) and not is_reachable(bundle.wiring.references, cut, component)
}

pub type Keepers { pub readonly bundle: Bundle, backbone: Wiring, backward: Wiring }
  claim @bundle.has_backbone(@backbone)
  claim @backward.count() == @bundle.count()
  claim every r in @bundle.wiring.references { @backward.references.has(flipped(r)) }
  claim every r in @backward.references { @bundle.wiring.references.has(flipped(r)) }

fn flipped(reference: Reference) -> Reference {
  Reference { from: reference.to, to: reference.from }
}

pub fn Keepers.new(bundle: Bundle) -> Keepers {
  claim identical(result.bundle, bundle)

  backward = Wiring(bundle.count(), bundle.wiring.references.map(flipped))
  Keepers { bundle, backbone: bundle.backbone_wiring(), backward }
}

pub fn Keepers.bytes_kept_by(self, cut: Reference) -> Int {
  claim result == bytes_kept(@bundle, cut)

  kept = @kept_by(cut)
  proof kept_bytes_add_up(kept, @bundle, cut)
  kept.sum(c => @bundle.weight(c))
}

fn Keepers.kept_by(self, cut: Reference) -> List<Size> {
  claim result.all_distinct(c => c)
  claim every c: Size { result.has(c) == is_kept(@bundle, cut, c) }

  hanging: List<Size> = if @backbone.targets_of(cut.from).has(cut.to) { [cut.to] } else { [] }
  at_risk = @backbone.spread(hanging, cut, _ => true)
  proof the_rest_is_safe(@bundle, @backbone, cut, at_risk)

  entered = at_risk.listed.filter(c => @has_other_way_in(c, cut, at_risk))
  prove every c in at_risk.listed { entered.has(c) == @has_other_way_in(c, cut, at_risk) }
  saved = @bundle.wiring.spread(entered, cut, c => at_risk.has(c))
  proof nothing_else_is_saved(@bundle, cut, at_risk, saved)
  at_risk.listed.filter(c => @bundle.is_shipped[c] and not saved.has(c))
}

fn Keepers.has_other_way_in(self, to: Size, cut: Reference, at_risk: Marks) -> Bool {
  claim result
    == (to == root or any r in @bundle.wiring.references {
      r.to == to and r != cut and @bundle.ships(r.from) and not at_risk.has(r.from)
    })

  to == root
    or @backward.targets_of(to).any(
      from => @bundle.is_shipped[from] and not at_risk.has(from) and Reference { from, to } != cut
    )
}
