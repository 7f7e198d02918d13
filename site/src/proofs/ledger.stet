part of ledger

// What `holds` knows of a component once it has tried this many references.
spec fn is_hold_so_far(
  bundle: Bundle,
  other: Bundle,
  component: Int,
  hold: Hold,
  done: Int,
) -> Bool {
  references = bundle.wiring.references
  match hold {
    :alone(door) =>
      pulls_in(door, bundle, other, component) and not is_reachable(references, door, component)
    :shared(doors) => (every door in doors {
      pulls_in(door, bundle, other, component) and is_reachable(references, door, component)
    })
      and every i, door in references {
        if i < done and pulls_in(door, bundle, other, component) { doors.has(door) }
      }
  }
}

proof fn door_leads_behind(door: Reference, bundle: Bundle, other: Bundle) {
  claim is_behind(door, bundle, other, door.to)

  prove stays_behind(door, bundle, other, Route { stops: [door.to] }, door.to)
}

proof fn further_behind(door: Reference, bundle: Bundle, other: Bundle, from: Int, to: Int) {
  require is_behind(door, bundle, other, from)
  require is_step(bundle.wiring.references, none, from, to) and not other.ships(to)
  claim is_behind(door, bundle, other, to)

  prove every route: Route {
    if stays_behind(door, bundle, other, route, from) { is_behind(door, bundle, other, to) }
  } by {
    prove stays_behind(door, bundle, other, Route { stops: route.stops + [to] }, to)
  }
}

proof fn all_behind_is_found(door: Reference, bundle: Bundle, other: Bundle, found: [Size]) {
  require found.has(door.to)
  require every r in bundle.wiring.references {
    if found.has(r.from) and not other.ships(r.to) { found.has(r.to) }
  }

  claim every c in 0..bundle.count() {
    if is_behind(door, bundle, other, c) { found.has(c) }
  }
}

spec fn has_door(bundle: Bundle, other: Bundle, cut: Reference?, component: Int) -> Bool {
  any door in bundle.wiring.references { door != cut and pulls_in(door, bundle, other, component) }
}

// A route to a new component has a last step out of the old ones, and that's a door to it.
proof fn some_door_leads_to(bundle: Bundle, other: Bundle, cut: Reference?, component: Int) {
  require is_reachable(bundle.wiring.references, cut, component) and not other.ships(component)
  claim has_door(bundle, other, cut, component)

  references = bundle.wiring.references
  reach.root_is_reachable(references, none)
  prove every r in references {
    if r != cut
        and bundle.ships(r.from)
        and (other.ships(r.from) or has_door(bundle, other, cut, r.from)) {
      bundle.ships(r.to) and (other.ships(r.to) or has_door(bundle, other, cut, r.to))
    }
  } by {
    reach.one_step_further(references, none, r.from, r.to)
    door_leads_behind(r, bundle, other)
    prove every door in references {
      if is_behind(door, bundle, other, r.from) and not other.ships(r.to) {
        is_behind(door, bundle, other, r.to)
      }
    } by {
      further_behind(door, bundle, other, r.from, r.to)
    }
  }

  reach.carries_over(
    references,
    cut,
    c => bundle.ships(c) and (other.ships(c) or has_door(bundle, other, cut, c)),
  )
}

// There's a door to each new component. If that isn't the only way to it, there's a second.
proof fn hold_is_complete(bundle: Bundle, other: Bundle, component: Int, hold: Hold) {
  require bundle.ships(component) and not other.ships(component)
  require is_hold_so_far(bundle, other, component, hold, bundle.wiring.references.size)
  claim is_true_hold(bundle, other, component, hold)

  if hold is :shared(doors) {
    some_door_leads_to(bundle, other, none, component)
    some_door_leads_to(bundle, other, doors[0], component)
  }
}

// Of two doors to a component, one can be reached without the other, and so the component can be.
proof fn one_door_comes_first(
  bundle: Bundle,
  other: Bundle,
  a: Reference,
  b: Reference,
  component: Int,
) {
  require a != b and pulls_in(a, bundle, other, component) and pulls_in(b, bundle, other, component)

  spec references = bundle.wiring.references
  claim is_reachable(references, a, component) or is_reachable(references, b, component)

  if is_reachable(references, b, a.from) {
    way_through(bundle, other, a, b, component)
  } else if is_reachable(references, a, b.from) {
    // This is the same case, with the doors swapped.
    way_through(bundle, other, b, a, component)
  } else {
    // No route could ever take either door, so every route avoids both.
    reach.root_is_reachable(references, a)
    prove every r in references {
      if is_reachable(references, a, r.from) and is_reachable(references, b, r.from) {
        is_reachable(references, a, r.to) and is_reachable(references, b, r.to)
      }
    } by {
      reach.one_step_further(references, a, r.from, r.to)
      reach.one_step_further(references, b, r.from, r.to)
    }

    reach.carries_over(
      references,
      none,
      c => is_reachable(references, a, c) and is_reachable(references, b, c),
    )
  }
}

// The way from a door to what's behind it passes no other door.
proof fn way_through(
  bundle: Bundle,
  other: Bundle,
  door: Reference,
  cut: Reference,
  component: Int,
) {
  require pulls_in(door, bundle, other, component) and door != cut and other.ships(cut.from)
  require is_reachable(bundle.wiring.references, cut, door.from)
  claim is_reachable(bundle.wiring.references, cut, component)

  reach.one_step_further(bundle.wiring.references, cut, door.from, door.to)
  prove every route: Route {
    if stays_behind(door, bundle, other, route, component) {
      is_reachable(bundle.wiring.references, cut, component)
    }
  } by {
    way_along(bundle, other, door, cut, route, route.stops.size - 1)
  }
}

proof fn way_along(
  bundle: Bundle,
  other: Bundle,
  door: Reference,
  cut: Reference,
  route: Route,
  at: Int,
) {
  require 0 <= at < route.stops.size
    and stays_behind(door, bundle, other, route, route.stops[route.stops.size - 1])
  require other.ships(cut.from) and not other.ships(door.to)
  require is_reachable(bundle.wiring.references, cut, door.to)
  claim is_reachable(bundle.wiring.references, cut, route.stops[at])

  if at > 0 {
    way_along(bundle, other, door, cut, route, at - 1)
    reach.one_step_further(bundle.wiring.references, cut, route.stops[at - 1], route.stops[at])
  }
}
