// Says where a listing could be read, but may not mean what the page took it to.
import ./build { Build }
import ./wording

pub fn about(build: Build) -> List<Text> {
  build.circles_without_entry().first_items(1).map(circle => about_circle(circle, build))
}

fn about_circle(circle: [Size], build: Build) -> Text {
  names = circle.map(member => build.components[member].name)
  "{wording.series(names)} refer to each other in a circle that nothing leads into, so they all count as entry points. If the app starts at one, add a line such as “entry: {names[0]}”."
}
