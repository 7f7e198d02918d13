// One version of the app: the previous build, the latest, or the latest with some changes reversed.
import ./reach { Reference, Wiring, is_reachable }
import ./routes { Routes }
import ./sizes { Bytes }

// The versions of an app all number their components alike, so a bundle also has a place for those
// that it doesn't ship.
pub type Bundle {
  pub readonly wiring: Wiring,
  pub readonly bytes: List<Bytes>,
  pub readonly is_shipped: List<Bool>,
  pub readonly size: Int,
}
  claim @bytes.size == @wiring.count() and @is_shipped.size == @wiring.count()
  // A component ships exactly when some route leads to it.
  claim every c in 0..@is_shipped.size {
    @is_shipped[c] == is_reachable(@wiring.references, none, c)
  }
  // The size counts each component that ships, once.
  claim @size == range_list(0, @bytes.size).sum(c => if @is_shipped[c] { @bytes[c] } else { 0 })

pub fn Bundle.new(take bytes: List<Bytes>, take references: List<Reference>) -> Bundle {
  claim result.bytes == old bytes and result.wiring.references == old references

  wiring = Wiring(bytes.size, references)
  is_shipped = wiring.reached()
  var size = 0
  for component in 0..bytes.size {
    if is_shipped[component] { size += bytes[component] }
  }

  Bundle { wiring, bytes, is_shipped, size }
}

pub fn Bundle.count(self) -> Size { @bytes.size }

pub spec fn Bundle.ships(self, component: Int) -> Bool {
  0 <= component < @is_shipped.size and @is_shipped[component]
}

// What a component adds to this version's size.
pub fn Bundle.weight(self, component: Int) -> Int {
  if @is_shipped[component] { @bytes[component] } else { 0 }
}

pub spec fn Bundle.has_backbone(self, backbone: Wiring) -> Bool {
  backbone.count() == @count()
    and (every r in backbone.references { @wiring.references.has(r) })
    and every c in 0..@count() { @is_shipped[c] == is_reachable(backbone.references, none, c) }
}

// One reference into each component, which between them keep the whole app. Cutting any other one
// drops nothing, which saves a search for each of the thousands that can lead to one library.
pub fn Bundle.backbone(self) -> Wiring {
  claim @has_backbone(result)
  claim every r: Reference {
    result.references.has(r)
      or every c in 0..@count() { @is_shipped[c] == is_reachable(@wiring.references, r, c) }
  }

  shortest = Routes(self)
  found = Wiring(@count(), @wiring.references.filter(reference => shortest.takes(reference)))

  // Finding the routes isn't proved, so its work is checked here.
  if found.reached() != @is_shipped { panic("the shortest routes lead to all that ships") }
  found
}

pub proof fn Bundle.ships_what_it_refers_to(self) {
  claim every r in @wiring.references {
    if @ships(r.from) { @ships(r.to) }
  }

  prove every r in @wiring.references {
    if @ships(r.from) { @ships(r.to) }
  } by {
    reach.one_step_further(@wiring.references, none, r.from, r.to)
  }
}

// The sizes and references of what doesn't ship make no difference.
pub proof fn same_where_it_ships(a: Bundle, b: Bundle) {
  require a.count() == b.count()
  require every r in a.wiring.references {
    if a.ships(r.from) { b.wiring.references.has(r) }
  }

  require every r in b.wiring.references {
    if a.ships(r.from) { a.wiring.references.has(r) }
  }

  require every c in 0..a.count() {
    if a.ships(c) { a.bytes[c] == b.bytes[c] }
  }

  claim b.is_shipped == a.is_shipped and b.size == a.size

  a.ships_what_it_refers_to()
  b.ships_what_it_refers_to()
  reach.root_is_reachable(a.wiring.references, none)
  reach.carries_over(a.wiring.references, none, c => a.ships(c) and b.ships(c))
  reach.carries_over(b.wiring.references, none, c => a.ships(c))
}
