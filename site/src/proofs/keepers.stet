part of keepers

// Whatever doesn't hang from the cut is still reached along the backbone, and so is what it refers
// to.
proof fn the_rest_is_safe(bundle: Bundle, backbone: Wiring, cut: Reference, at_risk: Marks) {
  spec references = bundle.wiring.references

  require bundle.has_backbone(backbone)
  require every r in backbone.references {
    if r == cut or at_risk.has(r.from) { at_risk.has(r.to) }
  }

  claim every c: Size {
    if bundle.ships(c) and not at_risk.has(c) { is_reachable(references, cut, c) }
  }

  claim is_reachable(references, cut, root)
  claim every r in references {
    if r != cut and is_reachable(references, cut, r.from) { is_reachable(references, cut, r.to) }
  }

  reach.root_is_reachable(references, cut)
  prove every r in references {
    if r != cut and is_reachable(references, cut, r.from) { is_reachable(references, cut, r.to) }
  } by {
    reach.one_step_further(references, cut, r.from, r.to)
  }

  reach.carries_over(
    backbone.references,
    none,
    c => is_in(c, at_risk.listed) or is_reachable(references, cut, c),
  )
}

spec fn is_in(component: Int, listed: [Size]) -> Bool {
  any c in listed { c == component }
}

proof fn nothing_else_is_saved(bundle: Bundle, cut: Reference, at_risk: Marks, saved: Marks) {
  require saved.has(root) or not at_risk.has(root)
  require every r in bundle.wiring.references {
    if r != cut
        and bundle.ships(r.from)
        and at_risk.has(r.to)
        and (saved.has(r.from) or not at_risk.has(r.from)) {
      saved.has(r.to)
    }
  }

  claim every c in at_risk.listed {
    if is_reachable(bundle.wiring.references, cut, c) { saved.has(c) }
  }

  bundle.ships_what_it_refers_to()
  reach.root_is_reachable(bundle.wiring.references, none)
  reach.carries_over(
    bundle.wiring.references,
    cut,
    c => bundle.ships(c) and (is_in(c, saved.listed) or not is_in(c, at_risk.listed)),
  )
}

proof fn kept_bytes_add_up(kept: [Size], bundle: Bundle, cut: Reference) {
  require kept.all_distinct(c => c)
    and every c: Size { kept.has(c) == is_kept_alone(bundle, cut, c) }
  claim kept.sum(c => bundle.weight(c)) == bytes_kept_alone(bundle, cut)

  sum_of_some(kept, bundle, bundle.count())
  prove every c in 0..bundle.count() { is_in(c, kept) == is_kept_alone(bundle, cut, c) }
}

// Adding up some components is the same as going over them all, and passing over the rest.
proof fn sum_of_some(listed: [Size], bundle: Bundle, count: Int) {
  require listed.all_distinct(c => c) and 0 <= count <= bundle.count()
  claim listed.sum(c => if c < count { bundle.weight(c) } else { 0 })
    == range_list(0, count).sum(c => if is_in(c, listed) { bundle.weight(c) } else { 0 })

  if count > 0 { sum_of_some(listed, bundle, count - 1) }
}
