import ./builders { compared }
import ./sketch { Sketch }
import ./slow_models { plain_entries, plainly_lasting }

test "a renamed component has one number, and its latest name" {
  both = compared(
    "app 1 -> map-1, old\nmap-1 20 @Maps\nold 300",
    "new 4000\nmap-2 25\napp 1 -> map-2, new",
  )
  expect both.labels.map(it => it.name) == ["the build", "app", "map-2", "old", "new"]
  expect both.labels[2] == Label { name: "map-2", team: "Maps", former_name: "map-1" }
  expect both.previous.bytes == [0, 1, 20, 300, 0] and both.latest.bytes == [0, 1, 25, 0, 4000]
  expect both.is_in_both(2) and not both.is_in_both(3) and not both.is_in_both(4)
}

test "each side weighs all that was pasted, however it's wired" (sketch: Sketch) {
  both = sketch.compared()
  expect both.previous.size == sketch.size(:previous) and both.latest.size == sketch.size(:latest)
}

test "a component that has moved belongs to its latest team, whether or not it was renamed" {
  both = compared(
    "app 1 @Core -> pay, map-1, old\npay 10 @Cards\nmap-1 20 @Maps\nold 300 @Ads",
    "app 1 -> pay, map-2\npay 10 @Wallet\nmap-2 25 @Travel",
  )
  expect both.labels[1..].map(it => "{it.name} {it.team else "none"}")
    == ["app Core", "pay Wallet", "map-2 Travel", "old Ads"]
}

test "each component has its latest name and team, whatever was paired" (sketch: Sketch) {
  review = sketch.review()
  (was, now) = (sketch.slots(:previous), sketch.slots(:latest))
  var expected: List<Label> = [Label { name: "the build", team: none }]
  for at, slot in now {
    name = sketch.name(slot, :latest)
    partner = review.pairing.partners[at].map(position => was[position])
    former_name = partner.map(it => sketch.name(it, :previous))
    teams = [
      sketch.shown_team(slot, :latest),
      if partner is some(it) { sketch.shown_team(it, :previous) } else { none },
    ]
    expected.push(Label {
      name,
      team: teams.filter_map(it => it).first(),
      former_name: if former_name == name { none } else { former_name },
    })
  }

  for at, slot in was {
    if not review.pairing.partners.has(Size(at)) {
      expected.push(Label {
        name: sketch.name(slot, :previous),
        team: sketch.shown_team(slot, :previous),
      })
    }
  }

  expect review.both.labels.sorted_by(it => it.name) == expected.sorted_by(it => it.name)
}

fn entry_names(bundle: Bundle, both: Comparison) -> List<Text> {
  bundle.wiring.targets_of(root).map(c => Text(both.name(c))).sorted()
}

// An entry point too many would hide a saving, and one too few would claim a false one.
test "each build has just the entry points that a slow model gives" (sketch: Sketch) {
  review = sketch.review()
  (previous, latest, both) = (review.previous, review.latest, review.both)
  expect entry_names(both.latest, both)
    == plain_entries(latest, plainly_lasting(review)).map(c => latest.components[c].name).sorted()
  expect both.previous.wiring.targets_of(root).sorted()
    == plain_entries(previous, []).map(c => c + 1)
}
