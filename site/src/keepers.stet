// A reference *alone keeps* whatever ships and can't be reached without it. Use Keepers to ask that
// of a build's references. It only searches what hangs from a reference on the app's backbone,
// since searching the whole app for each of thousands would take seconds. To ask what stays in the
// app after a cut, use `Wiring.reached`.
import ./bundle { Bundle }
import ./reach { Marks, Reference, Wiring, is_reachable, root }

part proofs/keepers

pub spec fn bytes_kept_alone(bundle: Bundle, cut: Reference) -> Int {
  range_list(0, bundle.count())
    .sum(c => if is_kept_alone(bundle, cut, c) { bundle.weight(c) } else { 0 })
}

spec fn is_kept_alone(bundle: Bundle, cut: Reference, component: Int) -> Bool {
  bundle.ships(component) and not is_reachable(bundle.wiring.references, cut, component)
}

pub type Keepers { pub readonly bundle: Bundle, backbone: Wiring, backward: Wiring }
  claim @bundle.has_backbone(@backbone)
  claim @backward.count() == @bundle.count()
  claim every r in @bundle.wiring.references { @backward.references.has(flipped(r)) }
  claim every r in @backward.references { @bundle.wiring.references.has(flipped(r)) }

fn flipped(reference: Reference) -> Reference {
  Reference { from: reference.to, to: reference.from }
}

pub fn Keepers.new(bundle: Bundle) -> Keepers {
  claim identical(result.bundle, bundle)

  backward = Wiring(bundle.count(), bundle.wiring.references.map(flipped))
  Keepers { bundle, backbone: bundle.backbone(), backward }
}

pub fn Keepers.bytes_kept_alone(self, cut: Reference) -> Int {
  claim result == bytes_kept_alone(@bundle, cut)

  kept = @components_kept_alone(cut)
  proof kept_bytes_add_up(kept, @bundle, cut)
  kept.sum(c => @bundle.weight(c))
}

fn Keepers.components_kept_alone(self, cut: Reference) -> List<Size> {
  claim result.all_distinct(c => c)
  claim every c: Size { result.has(c) == is_kept_alone(@bundle, cut, c) }

  hanging: List<Size> = if @backbone.has(cut) { [cut.to] } else { [] }
  at_risk = @backbone.spread(hanging, cut, _ => true)
  proof the_rest_is_safe(@bundle, @backbone, cut, at_risk)

  entered = at_risk.listed.filter(c => @has_other_way_in(c, cut, at_risk))
  prove every c in at_risk.listed { entered.has(c) == @has_other_way_in(c, cut, at_risk) }
  saved = @bundle.wiring.spread(entered, cut, c => at_risk.has(c))
  proof nothing_else_is_saved(@bundle, cut, at_risk, saved)
  at_risk.listed.filter(c => @bundle.is_shipped[c] and not saved.has(c))
}

fn Keepers.has_other_way_in(self, to: Size, cut: Reference, at_risk: Marks) -> Bool {
  claim result
    == (to == root or any r in @bundle.wiring.references {
      r.to == to and r != cut and @bundle.ships(r.from) and not at_risk.has(r.from)
    })

  to == root
    or @backward.targets_of(to).any(
      from => @bundle.is_shipped[from] and not at_risk.has(from) and Reference { from, to } != cut
    )
}
