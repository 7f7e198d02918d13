// Works out what a set of references keeps in an app. Every saving that the page reports comes
// from the search in this file.

// Components are numbered. The first number stands for the build itself, which refers to each
// entry point.
pub const root = 0

pub data Reference { from: Size, to: Size }

// A walk from the root, as the components that it visits. It may go round a circle any number of
// times.
pub spec data Route { stops: [Int] }

pub spec fn is_step(references: [Reference], cut: Reference?, from: Int, to: Int) -> Bool {
  any reference in references {
    reference.from == from and reference.to == to and reference != cut
  }
}

pub spec fn leads_to(references: [Reference], cut: Reference?, route: Route, end: Int) -> Bool {
  stops = route.stops
  stops.size > 0
    and stops[0] == root
    and stops[stops.size - 1] == end
    and every i in 1..stops.size { is_step(references, cut, stops[i - 1], stops[i]) }
}

// Whether there's any way at all to get to a component without using the reference that's cut.
pub spec fn is_reachable(references: [Reference], cut: Reference?, component: Int) -> Bool {
  any route: Route { leads_to(references, cut, route, component) }
}

pub type Wiring { pub readonly references: List<Reference>, targets: List<List<Size>> }
  claim @targets.size > 0
  claim is_indexed(@references, @targets)

// Whether `targets` lists, for each component, just the components that it refers to.
spec fn is_indexed(references: [Reference], targets: [List<Size>]) -> Bool {
  (every r in references {
    r.from < targets.size and r.to < targets.size and targets[r.from].has(r.to)
  })
    and every from in 0..targets.size {
      every to in targets[from] { references.has(Reference { from, to }) }
    }
}

pub fn Wiring.new(count: Size, take references: List<Reference>) -> Wiring {
  require count > 0
  require references.all(reference => reference.from < count and reference.to < count)
  claim result.references == old references and result.count() == count

  var targets = List.filled(count, List<Size>())
  for reference in references { targets[reference.from].push(reference.to) }

  Wiring { references, targets }
}

pub fn Wiring.count(self) -> Size { @targets.size }

pub fn Wiring.targets_of(self, component: Size) -> [Size] { @targets[component] }

pub fn Wiring.has(self, reference: Reference) -> Bool {
  claim result == @references.has(reference)

  @targets[reference.from].has(reference.to)
}

// Marks the components that can be reached, if need be with one reference cut.
pub fn Wiring.reached(self, cut: Reference? = none) -> List<Bool> {
  claim result.size == @count()
  claim every c in 0..result.size { result[c] == is_reachable(@references, cut, c) }

  proof root_is_reachable(@references, cut)
  found = @spread([root], cut, _ => true)

  // No reference leads out of what was found, so no route does either.
  proof nothing_is_missed(@references, cut, found.is_marked)
  found.is_marked
}

// All that `start` leads to without the cut, by way of the components that are allowed.
pub fn Wiring.spread(
  self,
  start: [Size],
  cut: Reference?,
  is_allowed: pure fn(Size) -> Bool,
) -> Marks {
  spec is_sound = every c in start { is_reachable(@references, cut, c) }
  proved require start.all_distinct(c => c)
  claim start.is_empty() or result.is_marked.size == @count()
  claim every c in start { result.has(c) }
  claim every r in @references {
    if r != cut and result.has(r.from) and is_allowed(r.to) { result.has(r.to) }
  }

  claim if is_sound {
    every c in result.listed { is_reachable(@references, cut, c) }
  }

  if start.is_empty() { return Marks { listed: [], is_marked: [] } }
  var listed = start.list(), is_marked = List.filled(@count(), false), done = 0
  for at, c in start {
    invariant lists_the_marked(start[..at], is_marked)

    is_marked[c] = true
  }

  while done < listed.size {
    // All that's listed can be reached, and nothing that's done can lead to something unmarked.
    invariant lists_the_marked(listed, is_marked) and every c in start { is_marked[c] }
    invariant if is_sound {
      every c in listed { is_reachable(@references, cut, c) }
    }

    invariant every r in @references {
      if r != cut and listed[..done].has(r.from) and is_allowed(r.to) { is_marked[r.to] }
    }

    from = copy listed[done]
    for at, to in @targets[from] {
      invariant lists_the_marked(listed, is_marked)
      invariant if is_sound {
        every c in listed { is_reachable(@references, cut, c) }
      }

      invariant every tried in @targets[from][..at] {
        is_marked[tried] or not is_allowed(tried) or Reference { from, to: tried } == cut
      }

      if is_marked[to] or not is_allowed(to) or Reference { from, to } == cut { continue }
      prove if is_sound { is_reachable(@references, cut, to) } by {
        one_step_further(@references, cut, from, to)
      }

      is_marked[to] = true
      listed.push(to)
    }

    done += 1
  }

  Marks { listed, is_marked }
}

// A set of components. It's several times as quick as a Set, which matters in a long chain.
pub type Marks { pub readonly listed: List<Size>, pub readonly is_marked: List<Bool> }
  claim lists_the_marked(@listed, @is_marked)

spec fn lists_the_marked(listed: [Size], is_marked: [Bool]) -> Bool {
  listed.all_distinct(c => c)
    and every c: Size { listed.has(c) == (c < is_marked.size and is_marked[c]) }
}

pub fn Marks.has(self, component: Size) -> Bool {
  component < @is_marked.size and @is_marked[component]
}

pub proof fn root_is_reachable(references: [Reference], cut: Reference?) {
  claim is_reachable(references, cut, root)

  prove leads_to(references, cut, Route { stops: [root] }, root)
}

pub proof fn one_step_further(references: [Reference], cut: Reference?, from: Int, to: Int) {
  require is_reachable(references, cut, from) and is_step(references, cut, from, to)
  claim is_reachable(references, cut, to)

  prove every route: Route {
    if leads_to(references, cut, route, from) { is_reachable(references, cut, to) }
  } by {
    prove leads_to(references, cut, Route { stops: route.stops + [to] }, to)
  }
}

// No route can leave a set of components that has the root and that no reference leads out of.
proof fn nothing_is_missed(references: [Reference], cut: Reference?, is_marked: [Bool]) {
  require is_marked.size > 0 and is_marked[root]
  require every r in references {
    r.from < is_marked.size
      and r.to < is_marked.size
      and (r == cut or not is_marked[r.from] or is_marked[r.to])
  }

  claim every c in 0..is_marked.size {
    if is_reachable(references, cut, c) { is_marked[c] }
  }
}

// Whatever is true of the root, and carries over each reference, is true of all that's reachable.
pub proof fn carries_over(references: [Reference], cut: Reference?, is_true_of: fn(Int) -> Bool) {
  require is_true_of(root)
  require every r in references {
    if r != cut and is_true_of(r.from) { is_true_of(r.to) }
  }

  claim every c: Int {
    if is_reachable(references, cut, c) { is_true_of(c) }
  }

  prove every c: Int {
    every route: Route {
      if leads_to(references, cut, route, c) { is_true_of(c) }
    }
  } by {
    carries_along(references, cut, is_true_of, route, route.stops.size - 1)
  }
}

proof fn carries_along(
  references: [Reference],
  cut: Reference?,
  is_true_of: fn(Int) -> Bool,
  route: Route,
  at: Int,
) {
  require is_true_of(root)
  require every r in references {
    if r != cut and is_true_of(r.from) { is_true_of(r.to) }
  }

  require 0 <= at < route.stops.size
    and leads_to(references, cut, route, route.stops[route.stops.size - 1])
  claim is_true_of(route.stops[at])

  if at > 0 { carries_along(references, cut, is_true_of, route, at - 1) }
}
