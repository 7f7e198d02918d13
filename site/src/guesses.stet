// Says where a listing could be read, but may not mean what the page took it to.
import ./build { Build }
import ./comparison { lasting_entries }
import ./renames { Corrections }
import ./wording

pub fn about(build: Build, ways_in: [Size] = [], is_report: Bool = false) -> List<Text> {
  var found =
    build.circles_without_entry(ways_in).map(circle => about_circle(circle, build, is_report))
  names = Set.of(build.components.map(component => component.name))
  for component in build.components {
    if component.team is some(team) and runs_on(team, names) {
      found.push(
        "The team of {component.name} was read as “{team}”. If it has references, put “->” before them."
      )
    }
  }

  found
}

// Enough of the lasting entry points to tell which of the latest build's circles have a way in.
// This runs at each keystroke, so it only looks for renames, which is slow, if one could matter.
pub fn ways_into_circles(previous: Build, latest: Build, corrections: Corrections) -> List<Size> {
  by_name = lasting_entries(previous, renames.namesakes(previous, latest))
  have_all_lasted = by_name.size + previous.declared_entries.size == previous.entry_points().size
  if have_all_lasted or latest.circles_without_entry(by_name).is_empty() { return by_name }
  lasting_entries(previous, renames.pair_up(previous, latest, corrections))
}

// A team's name runs up to the arrow. If that's mistyped, the name ends with a piece of it, or with
// a component. A real team's could too, so this is no reason to refuse the listing.
fn runs_on(team: Str, names: Set<Text>) -> Bool {
  var last_word = ""
  for character in team.chars {
    if character is ' ' | ',' | ':' | '>' | '←'..='⇿' | '➔'..='⟿' {
      last_word.clear()
    } else {
      last_word.push_char(character)
    }
  }

  last_word == "-" or (last_word != team and names.has(last_word))
}

fn about_circle(circle: [Size], build: Build, is_report: Bool) -> Text {
  names = circle.map(member => build.components[member].name)
  guess = "{wording.series(names)} refer to each other in a circle that nothing leads into, so they all count as entry points."
  if is_report { return guess }
  "{guess} If the app starts at one, add a line such as “entry: {names[0]}”."
}
