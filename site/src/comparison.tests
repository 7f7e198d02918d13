import ./helpers { Sketch, compared }

test "a renamed component has one number, and its latest name" {
  both = compared(
    "app 1 -> map-1, old\nmap-1 20 @Maps\nold 300",
    "new 4000\nmap-2 25\napp 1 -> map-2, new",
  )
  expect both.labels.map(it => it.name) == ["the build", "app", "map-2", "old", "new"]
  expect both.labels[2] == Label { name: "map-2", team: "Maps", former_name: "map-1" }
  expect both.previous.bytes == [0, 1, 20, 300, 0] and both.latest.bytes == [0, 1, 25, 0, 4000]
  expect both.is_in_both(2) and not both.is_in_both(3) and not both.is_in_both(4)
}

test "each side weighs all that was pasted, however it's wired" (sketch: Sketch) {
  both = sketch.compared()
  expect both.previous.size == sketch.size(:previous) and both.latest.size == sketch.size(:latest)
}

test "a component that has moved belongs to its latest team, whether or not it was renamed" {
  both = compared(
    "app 1 @Core -> pay, map-1, old\npay 10 @Cards\nmap-1 20 @Maps\nold 300 @Ads",
    "app 1 -> pay, map-2\npay 10 @Wallet\nmap-2 25 @Travel",
  )
  expect both.labels[1..].map(it => "{it.name} {it.team else "none"}")
    == ["app Core", "pay Wallet", "map-2 Travel", "old Ads"]
}
